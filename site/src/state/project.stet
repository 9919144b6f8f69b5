// What the keeper is trying to grow.
import ../rules/design { Goal }
import ./bench
import ./hands

pub var shows_outline = true

// It's made only once, and not until an initial is chosen.
live alphabet = design.alphabet()

live goal: Goal = match bench.project {
  :rainbow => :rainbow
  :landscape => :landscape(design.landscape())
  :initial => :initial(bench.letter, @alphabet)
}

pub live picture = @goal.design()
pub live target = @goal.target()
pub live progress = @goal.score(bench.jar)
pub live verdict = @goal.judge(@progress, bench.jar)

pub fn toggle_outline() { @shows_outline = not @shows_outline }

pub fn wrap_stencil() {
  if @picture is some(wanted) { hands.replace_foil(design.stencil(wanted)) }
}
