// What the keeper is trying to grow.
import ../rules/design { Design, Project, Verdict }
import ./bench
import ./hands

pub var shows_outline = true

// A rainbow may have any shape, so it has no design.
pub live goal: Design? = match bench.project {
  :rainbow => none
  :landscape => design.landscape()
  :initial => design.initial(bench.letter)
}

pub live progress = match @goal {
  some(wanted) => design.likeness(wanted, bench.jar)
  none => design.rainbow_progress(bench.jar)
}

pub live target = if @goal is none { 100 } else { design.good_likeness }

live alphabet = design.alphabet()

pub live verdict: Verdict = match bench.project {
  :initial => design.judge_initial(bench.letter, @progress, @alphabet, bench.jar)
  :rainbow | :landscape => if @progress >= @target { :grown } else { :short }
}

pub fn toggle_outline() { @shows_outline = not @shows_outline }

pub fn wrap_stencil() {
  if @goal is some(wanted) { hands.replace_foil(design.stencil(wanted)) }
}
