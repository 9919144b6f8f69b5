// What the page tests share.
import test_tabs { BrowserTab, TestColor, becomes_true, css, open_tab, wait }
import ./picture/album { Album }
import ./picture/photo
import ./rules/jar { Jar }
import ./rules/recipe { usual_recipe }
import ./rules/shelving { Shelf }
import ./rules/specimen { Specimen }
import ./saving/older_pages
import ./saving/packing { Filed, Manifest, seal, shelf_of, unseal }
import ./saving/turns { Turn }

// Opening the page.

pub fn wait_until_ready(tab: BrowserTab) {
  expect becomes_true(1s, () => tab.is_visible(css(".jar canvas")))
}

// Opens the page with its jar paused on day 0.
pub fn open_paused() -> BrowserTab {
  tab = open_tab("/")
  wait_until_ready(tab)
  tab.click("Pause")
  tab.resize(1366, 820)
  tab.set_frame_rate(4)
  tab.set_reduced_motion(true)
  tab
}

// Only an open page can store a file, so this opens one and takes away what it saves.
pub fn open_with_nothing_stored() -> BrowserTab {
  tab = open_paused()
  wait(5s)
  for key in manifest_in(tab).files() + [manifest_key(tab)] { tab.store_file(key, none) }
  tab
}

// The second is on the bench.
pub fn three_jars() -> Shelf {
  specimens =
    [1, 2, 3].map(id => Specimen(id, specimen.name_from("Jar {id}"), u32(id), usual_recipe))
  shelf_of(specimens, bench_id: 2)
}

// The turn that stored the shelves that tests begin with.
pub const earlier_turn = Turn { time: 1, luck: 1 }

fn open_with_stored(shelf: Shelf) -> BrowserTab {
  tab = open_with_nothing_stored()
  store_shelf(tab, shelf, earlier_turn)
  reload(tab)
  tab
}

// Opens the page, paused, on this shelf, and waits until it has saved a manifest of its own.
pub fn open_with_shelf(shelf: Shelf) -> BrowserTab {
  tab = open_with_stored(shelf)
  wait(5s)
  tab
}

// Opens the page, paused, on a shelf that has just this jar.
pub fn open_with_jar(jar: Jar) -> BrowserTab {
  fresh = Specimen(1, "Jar 1", jar.seed, usual_recipe)
  open_with_stored(shelf_of([Specimen { ..fresh, jar, album: Album(photo.of(jar)) }], next_id: 2))
}

pub fn reload(tab: BrowserTab) {
  tab.reload()
  wait_until_ready(tab)
}

// Goes to a tab, and asks for the shelf if it isn't there.
pub fn come_to(tab: BrowserTab) {
  tab.show()
  tab.set_frame_rate(4)
  wait(50ms)
  if tab.is_visible("Tend it here") { tab.click("Tend it here") }
  wait_until_ready(tab)
}

// Using its controls.

// Lets a paused jar run for about this many days.
pub fn grow_for(tab: BrowserTab, days: Int) {
  tab.click("Resume")
  wait(1s * days + 250ms)
  tab.click("Pause")
}

pub fn press_jar(tab: BrowserTab, name: Str) { tab.click(css(".shelved", showing: name)) }

pub fn rename_to(tab: BrowserTab, name: Str) {
  tab.click("Rename")
  tab.type("Name", name)
  tab.press("enter")
}

// Reading what it says.

pub const too_rich = "The jar has too much sulfur. Bury a nail."
pub const hungry = "The jar is hungry. Bury some paper."
pub const not_saving = "This browser isn't saving your shelf, so it won't be here next time."

pub fn number_in(text: Str) -> Int {
  text.replace(",", "").replace(" units", "").to_int() else panic("that isn't a number")
}

pub fn total(tab: BrowserTab) -> Int { number_in(tab.texts(css(".total"))[0]) }

pub fn jar_names(tab: BrowserTab) -> Text { tab.texts(css(".jar-name")).join(", ") }

pub fn on_bench(tab: BrowserTab) -> Text {
  tab.texts(css("[aria-current=true] .jar-name")).join(", ")
}

pub fn is_in_window(tab: BrowserTab, target: Str, width: Int, height: Int) -> Bool {
  box = tab.bounding_box(target)
  0.0 <= box.x
    and box.x + box.width <= F64(width)
    and 0.0 <= box.y
    and box.y + box.height <= F64(height)
    and not tab.overflows_horizontally(target)
}

// Reading and writing its storage.

// The jar that a page has, once it has had time to save it.
pub fn jar_in(tab: BrowserTab) -> Jar {
  wait(5s)
  (filed_shelf(tab) else panic("nothing is saved")).on_bench().jar
}

pub fn filed_shelf(tab: BrowserTab) -> Shelf? {
  manifest = try unseal<Manifest>((try tab.stored_file(manifest_key(tab))).body)
  var filed: Filed = Map()
  for key in manifest.files() {
    if unseal<Specimen>(tab.stored_file(key)?.body else []) is some(specimen) {
      filed[key] = specimen
    }
  }

  packing.unpack(manifest, filed).shelf
}

pub fn manifest_in(tab: BrowserTab) -> Manifest {
  unseal<Manifest>(tab.stored_file(manifest_key(tab))?.body else [])
    else panic("there's no manifest")
}

pub fn manifest_key(tab: BrowserTab) -> Text { turn_in(tab).manifest_key() }

// The turn of the tab that has the shelf.
pub fn turn_in(tab: BrowserTab) -> Turn { turns.latest(tab.stored_keys(:local)) }

// The turn that would begin if another tab were opened now.
pub fn next_turn(tab: BrowserTab) -> Turn { Turn { time: turn_in(tab).time + 1, luck: 0 } }

pub fn store_shelf(tab: BrowserTab, shelf: Shelf, owner: Turn) {
  files: Filed = Map.of(shelf.specimens, specimen => (owner.jar_key(specimen.id, 1, 0), specimen))
  for key, specimen in files { tab.store_file(key, seal(specimen)) }
  tab.store_file(owner.manifest_key(), seal(packing.pack(shelf, files, 1)))
}

// A paused jar, as the page saved it before there was a shelf.
pub fn as_lone_jar(jar: Jar) -> older_pages.Saved {
  older_pages.Saved {
    jar,
    album: Album(photo.of(jar)),
    is_paused: true,
    project: :rainbow,
    letter: :a,
  }
}

// Pointing at the jar, and reading its colors.

// The middle of a patch, in the canvas's 472 by 800 picture.
fn center(column: Int, row: Int) -> (F64, F64) { (F64(24 + column * 8), F64(70 + row * 8)) }

// Where a point of that picture is on the canvas, at the size that it's shown.
fn on_canvas(tab: BrowserTab, point: (F64, F64)) -> (F64, F64) {
  scale = tab.bounding_box(css(".jar canvas")).width / 472.0
  (point.0 * scale, point.1 * scale)
}

pub fn point_at_patch(tab: BrowserTab, column: Int, row: Int) {
  (x, y) = on_canvas(tab, center(column, row))
  tab.point_at(css(".jar canvas"), x, y)
}

pub fn drag_between(tab: BrowserTab, from: (Int, Int), to: (Int, Int)) {
  point_at_patch(tab, from.0, from.1)
  tab.pointer_down()
  point_at_patch(tab, to.0, to.1)
  tab.pointer_up()
}

pub fn click_patch(tab: BrowserTab, column: Int, row: Int) {
  point_at_patch(tab, column, row)
  tab.pointer_down()
  tab.pointer_up()
}

pub fn color_in_picture(tab: BrowserTab, point: (F64, F64)) -> TestColor {
  (x, y) = on_canvas(tab, point)
  tab.color_at(css(".jar canvas"), x, y)
}

pub type Hue = teal | rust | pale | purple | green | black | silver | mud

// The commonest hue round a patch's middle, since any one pixel may be grit or a bubble.
pub fn hue_at(tab: BrowserTab, column: Int, row: Int) -> Hue {
  (x, y) = center(column, row)
  hues = [-14.0, 0.0, 14.0].map(shift => hue_of(color_in_picture(tab, (x + shift, y))))
  if hues[0] == hues[2] { hues[0] } else { hues[1] }
}

fn hue_of(color: TestColor) -> Hue {
  TestColor { r, g, b, .. } = color
  (brightest, dimmest) = (max(r, max(g, b)), min(r, min(g, b)))
  if brightest < 60 { return :black }
  if brightest - dimmest < 22 { return :silver }
  if dimmest == g { return :purple }
  if dimmest == r and b * 4 > g * 3 { return :teal }
  if brightest == g { return :green }
  if r > 180 and g * 4 > r * 3 { return :pale }
  if r > b * 3 { :rust } else { :mud }
}
