// Decides which presses on the jar count, by pointer or by key, and passes those on to the hands.
//
// A button may go at its first click, and leave the jar under the second. So a press that repeats
// the last one, as in a double-click, belongs to wherever that one began.
import browser
import ../rules/grid { Spot }
import ./hands

// These are in milliseconds and in pixels.
const repeat_time = 750.0
const repeat_distance = 100.0

pub const jar_id = "the-jar"

// The last press, and the last key, unless it was meant for the jar.
data StrayPress { x: F64, y: F64, time: F64 }
data StrayKey { key: Text, time: F64 }

var stray_press: StrayPress? = none
var stray_key: StrayKey? = none

// Only the main button counts.
pub fn pointer_down(press: PointerEvent, at: Spot) {
  if press.button == 0 and accept(press) { hands.press(press.id, at) }
}

// A key that's held goes on moving the magnifier, but uses the tool only once.
pub fn key_down(press: KeyEvent) {
  is_meant = accept_key(press)
  match press.key {
    "ArrowLeft" => hands.nudge(-1, 0, press.shift)
    "ArrowRight" => hands.nudge(1, 0, press.shift)
    "ArrowUp" => hands.nudge(0, -1, press.shift)
    "ArrowDown" => hands.nudge(0, 1, press.shift)
    "Enter" | " " => if is_meant and not press.repeat { hands.use_tool() }
    else => return
  }

  press.prevent_default()
}

pub fn key_up(release: KeyEvent) {
  if not release.shift { hands.lift_keyboard_brush() }
}

// A browser may never report a mouse's release, so a move without its button ends the gesture.
// This hears a move anywhere on the page, and before the canvas does.
task notice_lost_release {
  document.on_pointermove(
    move => if move.pointer_type == "mouse" and move.buttons & 1 == 0 {
      hands.cancel(move.pointer_id)
    },
    capture: true,
  )
}

// This hears what's pressed off the jar, even in a dialog that keeps its events to itself.
task notice_strays {
  document.on_pointerdown(
    press => if is_off_jar(press) {
      @stray_press = StrayPress { x: press.client_x, y: press.client_y, time: now() }
    },
    capture: true,
  )
  document.on_pointerup(
    release => if is_off_jar(release) and edit @stray_press is some(last) { last.time = now() },
    capture: true,
  )
  document.on_keydown(
    press => if is_off_jar(press) { @stray_key = StrayKey { key: press.key, time: now() } },
    capture: true,
  )
}

fn is_off_jar(event: Event) -> Bool { event.target_element?.id != jar_id }
fn now() -> F64 { window.performance.now() }

// Notes a press on the jar, and says whether it was meant for it. This goes by when the press was
// made, since the one before may have kept the page busy.
fn accept(press: PointerEvent) -> Bool {
  (x, y, time) = (press.client_x, press.client_y, press.time_stamp)
  is_repeat = @stray_press is some(last)
    and time - last.time < repeat_time
    and (x - last.x).hypot(y - last.y) < repeat_distance
  @stray_press = if is_repeat { StrayPress { x, y, time } } else { none }
  not is_repeat
}

fn accept_key(press: KeyEvent) -> Bool {
  (key, time) = (press.key, press.time_stamp)
  is_repeat = @stray_key is some(last) and time - last.time < repeat_time and key == last.key
  @stray_key = if is_repeat { StrayKey { key, time } } else { none }
  not is_repeat
}
