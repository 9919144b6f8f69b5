// What the page tests share.
import test_tabs { BrowserTab, TestColor, becomes_true, css, open_tab, wait }

pub fn wait_until_ready(tab: BrowserTab) {
  expect becomes_true(1s, () => tab.is_visible(css(".jar canvas")))
}

// Opens the page with its jar paused on day 0.
pub fn open_paused() -> BrowserTab {
  tab = open_tab("/")
  wait_until_ready(tab)
  tab.click("Pause")
  tab.resize(1366, 820)
  tab.set_frame_rate(4)
  tab.set_reduced_motion(true)
  tab
}

// Lets a paused jar run for about this many days.
pub fn grow_for(tab: BrowserTab, days: Int) {
  tab.click("Resume")
  wait(1s * days + 250ms)
  tab.click("Pause")
}

pub fn total(tab: BrowserTab) -> Int {
  shown = tab.texts(css(".total"))[0]
  shown.replace(",", "").replace(" units", "").to_int() else panic("that isn't a number")
}

pub fn jar_names(tab: BrowserTab) -> Text { tab.texts(css(".jar-name")).join(", ") }

pub fn on_bench(tab: BrowserTab) -> Text {
  tab.texts(css("[aria-current=true] .jar-name")).join(", ")
}

pub fn press_jar(tab: BrowserTab, name: Str) { tab.click(css(".shelved", showing: name)) }

// The middle of a patch, in the canvas's 472 by 800 picture.
fn center(column: Int, row: Int) -> (F64, F64) { (F64(24 + column * 8), F64(70 + row * 8)) }

pub fn point_at_patch(tab: BrowserTab, column: Int, row: Int) {
  (x, y) = center(column, row)
  scale = tab.bounding_box(css(".jar canvas")).width / 472.0
  tab.point_at(css(".jar canvas"), x * scale, y * scale)
}

pub fn drag_between(tab: BrowserTab, from: (Int, Int), to: (Int, Int)) {
  point_at_patch(tab, from.0, from.1)
  tab.pointer_down()
  point_at_patch(tab, to.0, to.1)
  tab.pointer_up()
}

pub fn click_patch(tab: BrowserTab, column: Int, row: Int) {
  point_at_patch(tab, column, row)
  tab.pointer_down()
  tab.pointer_up()
}

pub type Hue = teal | rust | pale | purple | green | black | silver | mud

// The commonest hue round a patch's middle, since any one pixel may be grit or a bubble.
pub fn hue_at(tab: BrowserTab, column: Int, row: Int) -> Hue {
  (x, y) = center(column, row)
  scale = tab.bounding_box(css(".jar canvas")).width / 472.0
  hues = [-14.0, 0.0, 14.0].map(
    shift => hue_of(tab.color_at(css(".jar canvas"), (x + shift) * scale, y * scale))
  )
  if hues[0] == hues[2] { hues[0] } else { hues[1] }
}

fn hue_of(color: TestColor) -> Hue {
  TestColor { r, g, b, .. } = color
  (brightest, dimmest) = (max(r, max(g, b)), min(r, min(g, b)))
  if brightest < 60 { return :black }
  if brightest - dimmest < 22 { return :silver }
  if dimmest == g { return :purple }
  if dimmest == r and b * 4 > g * 3 { return :teal }
  if brightest == g { return :green }
  if r > 180 and g * 4 > r * 3 { return :pale }
  if r > b * 3 { :rust } else { :mud }
}
