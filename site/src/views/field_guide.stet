// Who lives in the jar, and how each is doing under the magnifier.
import ../rules/species { Factor, Species }
import ../rules/survey { Outlook }
import ../state/bench
import ../state/hands

pub table name_of(kind: Species) -> Str {
  :teal   => "Teal algae"
  :rust   => "Rust makers"
  :cream  => "Cream threads"
  :purple => "Purple sulfur bacteria"
  :green  => "Green sulfur bacteria"
  :black  => "Black sulfate breathers"
}

table diet(kind: Species) -> Str {
  :teal   => "light → oxygen + food"
  :rust   => "iron + oxygen → rust"
  :cream  => "sulfide + oxygen → sulfate"
  :purple => "amber light + sulfide → food"
  :green  => "red light + sulfide → food"
  :black  => "food + sulfate → sulfide"
}

table factor_name(factor: Factor) -> Str {
  :red_or_blue_light => "red or blue light"
  :amber_light       => "amber light"
  :red_light         => "red light"
  :oxygen            => "oxygen"
  :sulfide           => "sulfide"
  :sulfate           => "sulfate"
  :iron              => "iron"
  :food              => "food"
}

table describe(outlook: Outlook) -> Text {
  :lacks(factor)        => "Needs {factor_name(factor)}"
  :has_too_much(factor) => "Too much {factor_name(factor)}"
  :crowded_out          => "Crowded out"
  :unreached            => "Not here yet"
  :growing              => "Growing"
  :steady               => "Settled"
  :shrinking            => "Shrinking"
}

pub view FieldGuide() {
  // They're rounded down, so that a share never looks enough for the rainbow when it isn't.
  live shares = survey.coverage(bench.jar).map(share => share.floor())

  <section>
    <h2>"Microbes" <span>"Share of jar · at the magnifier"</span></h2>
    <ul>
      for kind in Species.all {
        outlook = survey.outlook(bench.jar, kind, hands.aim)
        <li class="microbe-{kind.name}">
          <span class="swatch"></span>
          <strong>{name_of(kind)}</strong>
          <span class="share">"{@shares[Int(kind)].to_fixed(0)}%"</span>
          <small>{diet(kind)}</small>
          <small class="outlook" class.alive={outlook is :growing | :steady}>
            {describe(outlook)}
          </small>
        </li>
      }
    </ul>
  </section>
}
