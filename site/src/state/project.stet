// What the keeper is trying to grow.
import ../rules/design { Design, Project, Verdict }
import ./hands
import ./shelf

pub var shows_outline = true

pub live chosen = shelf.whole.on_bench().project
pub live letter = shelf.whole.on_bench().letter

// A rainbow may have any shape, so it has no design.
pub live goal: Design? = match @chosen {
  :rainbow => none
  :landscape => design.landscape()
  :initial => design.initial(@letter)
}

pub live progress = match @goal {
  some(wanted) => design.likeness(wanted, shelf.current)
  none => design.rainbow_progress(shelf.current)
}

pub live target = if @goal is none { 100 } else { design.good_likeness }

live alphabet = design.alphabet()

pub live verdict: Verdict = match @chosen {
  :initial => design.judge_initial(@letter, @progress, @alphabet, shelf.current)
  :rainbow | :landscape => if @progress >= @target { :grown } else { :short }
}

pub fn toggle_outline() { @shows_outline = not @shows_outline }

pub fn wrap_stencil() {
  if @goal is some(wanted) { hands.replace_foil(design.stencil(wanted)) }
}
