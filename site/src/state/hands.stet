// The tool that's in hand, and what it's doing to the jar.
import extra/undo
import widgets/toasts
import ../rules/brush { Brush }
import ../rules/grid { Patch, Spot, columns, patch_count, rows }
import ../rules/light { Foil }
import ../rules/snack { Snack, patches_across }
import ./bench
import ./lapse
import ./shelf

pub type Tool = look | wrap | peel | bury(Snack) | tweezers

// A brush works all along a stroke. Any other tool works on one place.
pub fn Tool.is_brush(self) -> Bool { self is :wrap | :peel }

// A stroke belongs to the pointer that began it, and keeps the way it began even if the tool
// changes.
data Stroke { pointer: Int, last: Spot, is_covering: Bool, foil_before: Foil }

// Snacks and tweezers can't be undone, so they only act if the press ends where it began.
data PendingPress { pointer: Int, spot: Spot }

pub var tool = Tool.wrap
pub var brush = Brush.medium
pub var is_peeking = false

// Where the pointer is, or was last, and the patch that's nearest to there.
pub var spot = Spot { column: columns / 2, row: rows / 2 }
pub live aim = @spot.nearest_patch()

// How far the tool reaches from the middle of a patch, in patches. The tweezers take from just the
// patches that a snack covers, and Look's ring only has to go round one.
pub live reach = if @tool.is_brush() {
  @brush.radius
} else if @tool == :look {
  1.0
} else {
  F64(patches_across) / 2.0
}

var stroke: Stroke? = none
var pending_press: PendingPress? = none
var foil_history = undo.History<Foil>.new(max_steps: 50)

pub live can_undo = @foil_history.can_undo()

pub fn choose(chosen: Tool) { @tool = chosen }
pub fn choose_brush(chosen: Brush) { @brush = chosen }
pub fn toggle_peeking() { @is_peeking = not @is_peeking }

pub fn press(pointer: Int, at: Spot) {
  if @stroke is some(begun) and begun.pointer != pointer { return }
  end_stroke()
  if lapse.is_open { return }
  @spot = at
  if @tool.is_brush() {
    foil_before = copy bench.jar.lighting.foil
    @stroke = Stroke { pointer, last: at, is_covering: @tool == :wrap, foil_before }
    move_to(pointer, at)
  } else if @tool != :look {
    @pending_press = PendingPress { pointer, spot: at }
  }
}

pub fn move_to(pointer: Int, to: Spot) {
  if lapse.is_open { return end_stroke() }
  if @stroke is some(begun) {
    if begun.pointer != pointer { return }
    var foil: Foil = copy bench.jar.lighting.foil
    @brush.stroke(edit foil, begun.last, to, begun.is_covering)
    shelf.set_foil(foil)
    @stroke = Stroke { ..begun, last: to }
  }

  @spot = to
}

pub fn release(pointer: Int) {
  if @pending_press is some(begun) and begun.pointer == pointer and are_close(begun.spot, @spot) {
    finish_press(begun.spot.nearest_patch())
  }

  cancel(pointer)
}

// Ends a gesture without burying or taking out anything, as when a finger starts to scroll.
pub fn cancel(pointer: Int) {
  if @pending_press?.pointer == pointer { @pending_press = none }
  if @stroke?.pointer == pointer { end_stroke() }
}

fn are_close(a: Spot, b: Spot) -> Bool {
  (a.column - b.column).abs() <= 3 and (a.row - b.row).abs() <= 3
}

fn finish_press(patch: Patch) {
  if lapse.is_open { return }
  if @tool == :tweezers {
    toasts.show(news_of(shelf.take_out(patch)))
  } else if @tool is :bury(snack) and not shelf.bury(snack, patch) {
    toasts.show("That's only water. Bury it in the mud below.")
  }
}

fn news_of(taken: [Snack]) -> Text {
  if taken.is_empty() { return "Nothing to take out here." }
  "Took out: {taken.map(snack => snack.label.lower_ascii()).join(", ")}."
}

// The keyboard draws as a pointer of its own, with a number that no real one has.
const keyboard = -2

// Uses the tool once, where the magnifier is.
pub fn use_tool() {
  press(keyboard, @aim.spot())
  release(keyboard)
}

// Moves the magnifier by one patch, and perhaps the brush with it. The brush stays down until it's
// lifted, so that a line is one step to undo.
pub fn nudge(right: Int, down: Int, is_brushing: Bool) {
  if not is_brushing {
    lift_keyboard_brush()
  } else if @stroke is none and @tool.is_brush() {
    press(keyboard, @aim.spot())
  }

  move_to(keyboard, grid.nearest_patch(@aim.column() + right, @aim.row() + down).spot())
}

pub fn lift_keyboard_brush() { cancel(keyboard) }

fn end_stroke() {
  ended = @stroke.take() else return
  if ended.foil_before != bench.jar.lighting.foil { @foil_history.record(ended.foil_before) }
}

// Changes all the foil at once, as one step that can be undone.
pub fn replace_foil(foil: Foil) {
  end_stroke()
  if foil != bench.jar.lighting.foil { @foil_history.record(bench.jar.lighting.foil) }

  shelf.set_foil(foil)
}

pub fn cover_all(is_covered: Bool) { replace_foil(List.filled(patch_count, is_covered)) }

pub fn undo_foil() {
  end_stroke()
  var foil: Foil = copy bench.jar.lighting.foil
  if @foil_history.undo(edit foil) { shelf.set_foil(foil) }
}

// For when a jar leaves the bench, since its foil and its press mustn't land on the next one.
pub fn let_go() {
  @stroke = none
  @pending_press = none
  @foil_history.clear()
}
