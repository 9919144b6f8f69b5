import test_tabs { css, open_tab, wait }

with test_tabs

test "a day passes each second, unless the jar is paused or its speed is changed" {
  set_time_limit(2m)
  tab = open_tab("/")
  tab.set_frame_rate(20)
  wait(2500ms)
  expect tab.texts(css(".day")) == ["Day 2"]
  tab.click("Pause")
  wait(5s)
  expect tab.texts(css(".day")) == ["Day 2"]
  tab.click("Fast")
  wait(1s)
  expect tab.texts(css(".day")) == ["Day 6"]
  tab.click("Slow")
  wait(4s)
  expect tab.texts(css(".day")) == ["Day 7"]
}
