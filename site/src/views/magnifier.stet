// A close look at the patch under the pointer.
import ../rules/light { tier_rows }
import ../rules/noise { speckle }
import ../rules/species { Species }
import ../state/bench
import ../state/hands

const centimeters_per_row = 0.3

// The lens shows one cell for each so many in a colony.
const cells_per_drawing = 20

pub view Magnifier() {
  live here = bench.jar.sediment[hands.aim]
  live lamp = bench.jar.lighting.lamps[hands.aim.row() / tier_rows]
  live is_covered = bench.jar.lighting.foil[hands.aim]

  <section>
    <h2>
      "Magnifier"
      <span class="depth">
        "{(F64(hands.aim.row()) * centimeters_per_row).to_fixed(1)} cm down"
      </span>
    </h2>
    <div class="magnifier">
      <svg
        viewBox="0 0 100 100"
        role="img"
        aria-label="The microbes in this patch"
        class.unlit={@is_covered or @lamp == :off}
      >
        for kind in Species.all {
          <Cells
            kind={kind}
            count={Int(bench.jar.colony(kind, hands.aim)).ceil_div(cells_per_drawing)}
          />
        }
      </svg>
      <dl>
        <dt>"Light"</dt>
        <dd>
          if @is_covered { "None: foil" } else { {@lamp.label} }
        </dd>
        <dt>"Oxygen"</dt><dd>{@here.oxygen.with_commas()}</dd>
        <dt>"Sulfide"</dt><dd>{@here.sulfide.with_commas()}</dd>
        <dt>"Sulfate"</dt><dd>{@here.sulfate.with_commas()}</dd>
        <dt>"Food"</dt><dd>{@here.food.with_commas()}</dd>
        <dt>"Iron"</dt><dd>{@here.iron.with_commas()}</dd>
      </dl>
    </div>
  </section>
}

// Each shape is a thick line with round ends: beads, a twisted stalk, a thread, an oval, a rod and
// a comma.
table shape(kind: Species) -> (Str, F64) {
  :teal   => ("M -9 1 h 0 M -4.5 -1 h 0 M 0 -1.5 h 0 M 4.5 -1 h 0 M 9 1 h 0", 5.0)
  :rust   => ("M -9 0 q 3 -6 6 0 t 6 0 t 6 0 M -9 0 q 3 6 6 0 t 6 0 t 6 0", 1.4)
  :cream  => ("M -16 0 q 8 -7 16 0 t 16 0", 2.4)
  :purple => ("M -2.5 0 h 5", 7.5)
  :green  => ("M -4 0 h 8", 4.5)
  :black  => ("M -4 1 q 4 -5 8 0", 3.0)
}

view Cells(kind: Species, count: Int) {
  live seed = u32(Int(kind))

  <g class="microbe-{kind.name}" stroke-width={shape(kind).1}>
    for i in 0..count {
      (x, y) = (12.0 + 76.0 * speckle(@seed, i, 0), 12.0 + 76.0 * speckle(@seed, i, 1))
      <g transform="translate({x} {y}) rotate({360.0 * speckle(@seed, i, 2)})">
        <path d={shape(kind).0} style.animation-delay="{-4.0 * speckle(@seed, i, 3)}s"/>
      </g>
    }
  </g>
}
