// What's wrong with the jar as a whole, which would keep a picture from growing.
import ../rules/survey
import ../state/bench

pub view Warnings() {
  // With the seed apart, the usual sulfur is counted once for each jar, and not every hour.
  live seed = bench.jar.seed
  live usual_sulfur = survey.usual_sulfur(@seed)
  live is_too_rich = survey.is_too_rich(bench.jar, @usual_sulfur)
  live is_hungry = survey.is_hungry(bench.jar)

  // Each has a status of its own that's always there, so a screen reader says it once as it comes.
  <p class="jar-warning" role="status">
    if @is_too_rich { "The jar has too much sulfur. Bury a nail." }
  </p>
  <p class="jar-warning" role="status">
    if @is_hungry { "The jar is hungry. Bury some paper." }
  </p>
}
