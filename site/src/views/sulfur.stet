// Where the jar's sulfur is, and how oxygen and sulfide change with depth.
import ../rules/grid { rows }
import ../rules/mud { Mud }
import ../rules/survey
import ../state/bench
import ../state/hands

data Form { key label: Text, class: Literal, units: Int }

pub view SulfurLedger() {
  live count = survey.count_sulfur(bench.jar)
  live forms = [
    Form { label: "Sulfide", class: "sulfide", units: @count.sulfide },
    Form { label: "Sulfate", class: "sulfate", units: @count.sulfate },
    Form { label: "Granules", class: "granules", units: @count.granules },
    Form { label: "Iron sulfide", class: "iron-sulfide", units: @count.iron_sulfide },
    Form { label: "Egg", class: "egg", units: @count.egg },
  ]

  <section>
    <h2>"Sulfur" <span class="total">"{@count.total().with_commas()} units"</span></h2>
    <div class="bar" aria-hidden="true">
      for form in @forms {
        <span class={form.class} style.flex-grow={form.units}></span>
      }
    </div>
    <dl class="forms">
      for form in @forms {
        <div class={form.class}><dt>{form.label}</dt><dd>{form.units.with_commas()}</dd></div>
      }
    </dl>
    <p class="hint">"It changes form all the time, but only an egg changes the total."</p>
  </section>
}

// The gauge is this many units wide, and full at this much of either substance.
const gauge_width = 40
const gauge_limit = 2000

pub view DepthGauge(is_idle: Bool) {
  live oxygen = profile(mud => mud.oxygen)
  live sulfide = profile(mud => mud.sulfide)

  <div class="gauge" inert={is_idle}>
    <svg
      viewBox="0 0 {gauge_width} {rows}"
      preserveAspectRatio="none"
      role="img"
      aria-label="Oxygen and sulfide at each depth"
    >
      <polygon class="oxygen" points={@oxygen}/>
      <polygon class="sulfide" points={@sulfide}/>
      <line x2={gauge_width} y1={F64(hands.aim.row()) + 0.5} y2={F64(hands.aim.row()) + 0.5}/>
    </svg>
    <span class="oxygen">"Oxygen ↓"</span>
    <span class="sulfide">"Sulfide ↑"</span>
  </div>
}

// An outline that bulges to the right at the rows that have more.
fn profile(amount: fn(Mud) -> Int) -> Text {
  points = List.filled_by(rows, row => {
    level = min(survey.row_average(bench.jar, row, amount), gauge_limit)
    "{(F64(level * gauge_width) / F64(gauge_limit)).to_fixed(1)},{F64(row) + 0.5}"
  })

  "0,0 {points.join(" ")} 0,{rows}"
}
