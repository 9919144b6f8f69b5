// The tools to pick from.
import icons { Icon }
import ../rules/brush { Brush }
import ../rules/grid { patch_count }
import ../rules/snack { Snack }
import ../state/bench
import ../state/hands { Tool }

pub view FoilTools() {
  live covered = bench.jar.lighting.foil.count(is_covered => is_covered)

  <section>
    <h2>"Foil"</h2>
    <div class="choices">
      <ToolButton tool={:look} icon={icons.search} label="Look"/>
      <ToolButton tool={:wrap} icon={icons.paint_roller} label="Wrap"/>
      <ToolButton tool={:peel} icon={icons.eraser} label="Peel"/>
      <div class="segmented" role="group" aria-label="Brush">
        for size in Brush.all {
          <button
            aria-label="{size.label} brush"
            aria-pressed={size == hands.brush}
            on.click={hands.choose_brush(size)}
          >
            <span class="tip" style.width="{4.0 + size.radius * 1.7}px"></span>
          </button>
        }
      </div>
    </div>
    <div class="actions">
      <button
        class="small ghost"
        disabled={@covered == patch_count}
        on.click={hands.cover_all(true)}
      >
        "Wrap all"
      </button>
      <button class="small ghost" disabled={@covered == 0} on.click={hands.cover_all(false)}>
        "Peel all"
      </button>
      <button class="small ghost" disabled={not hands.can_undo} on.click={hands.undo_foil()}>
        "Undo"
      </button>
      <label>
        <input
          type="checkbox"
          role="switch"
          checked={hands.is_peeking}
          on.change={hands.toggle_peeking()}
        />
        "Peek"
      </label>
    </div>
    <p class="hint">"Drag on the jar. No light gets through foil, even while you peek under it."</p>
  </section>
}

pub view SnackTools() {
  <section>
    <h2>"Snacks"</h2>
    <div class="snacks">
      for snack in Snack.all {
        <ToolButton tool={:bury(snack)} icon={icon_of(snack)} label={snack.label}/>
      }
      <ToolButton tool={:tweezers} icon={icons.drafting_compass} label="Tweezers"/>
    </div>
    <p class="hint">
      if hands.tool is :bury(snack) {
        {effect(snack)}
      } else if hands.tool == :tweezers {
        "Press the jar to take out any paper, nail or tablet there that hasn't dissolved. Egg stays in, since sulfur never leaves the jar."
      } else {
        "Pick one, and then press the mud to bury it."
      }
    </p>
  </section>
}

table icon_of(snack: Snack) -> icons.Drawing {
  :egg    => icons.egg
  :paper  => icons.newspaper
  :nail   => icons.pin
  :tablet => icons.tablets
}

table effect(snack: Snack) -> Text {
  :egg    => "Adds {snack.sulfur.with_commas()} units of sulfur. It raises a green bloom in purple mud, or a black one in green. A few will crowd out the pictures."
  :paper  => "Feeds the black microbes for months, and sends up bubbles that stir the layers."
  :nail   => "Locks sulfide away, which opens a purple eye in green mud. Buried deep, it's the cure for too many eggs."
  :tablet => "Seeps oxygen for weeks, and grows a sun of rust ringed with cream."
}

view ToolButton(tool: Tool, icon: icons.Drawing, label: Str) {
  <button aria-pressed={hands.tool == tool} on.click={hands.choose(tool)}>
    <Icon name={icon}/>{label}
  </button>
}
