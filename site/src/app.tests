import test_tabs { css, open_tab, wait }
import ./page_helpers { open_paused, wait_until_ready }

with test_tabs

test "README.md's first picture grows, whether the reader begins at once or after a minute" {
  set_time_limit(3m)
  tab = open_tab("/")
  wait_until_ready(tab)
  tab.set_frame_rate(4)
  wait(each(0s, 10s, 60s))
  for button in ["Initial", "Wrap it for me", "All lamps: Amber"] { tab.click(button) }
  wait(15s)
  expect tab.is_visible("Grown! Watch the time-lapse.")
}

test "a day passes each second, unless the jar is paused or its speed is changed" {
  set_time_limit(2m)
  tab = open_tab("/")
  tab.set_frame_rate(20)
  wait(2500ms)
  expect tab.texts(css(".day")) == ["Day 2"]
  tab.click("Pause")
  wait(5s)
  expect tab.texts(css(".day")) == ["Day 2"]
  tab.click("Fast")
  wait(1s)
  expect tab.texts(css(".day")) == ["Day 6"]
  tab.click("Slow")
  wait(4s)
  expect tab.texts(css(".day")) == ["Day 7"]
}

test "the page fits a phone, a tablet and a small laptop" {
  set_time_limit(2m)
  tab = open_paused()
  tab.click("Initial")
  for (width, height) in [(344, 740), (360, 740), (730, 1000), (1140, 640)] {
    tab.resize(width, height)
    expect not tab.overflows_horizontally(css("html"))
    expect not tab.overflows_horizontally(css(".time-bar"))
  }
}

test "pressing things at random breaks nothing" {
  set_time_limit(3m)
  open_paused().run_random_steps(60)
}
