// The tools to pick from.
import icons { Icon }
import ../rules/brush { Brush }
import ../rules/grid { patch_count }
import ../state/hands { Tool }
import ../state/shelf

pub view FoilTools() {
  live covered = shelf.current.lighting.foil.count(is_covered => is_covered)

  <section>
    <h2>"Foil"</h2>
    <div class="choices">
      <ToolButton tool={:wrap} icon={icons.paint_roller} label="Wrap"/>
      <ToolButton tool={:peel} icon={icons.eraser} label="Peel"/>
      <div class="segmented" role="group" aria-label="Brush">
        for size in Brush.all {
          <button
            aria-label="{size.label} brush"
            aria-pressed={size == hands.brush}
            on.click={hands.choose_brush(size)}
          >
            <span class="tip" style.width="{4.0 + size.radius * 1.7}px"></span>
          </button>
        }
      </div>
    </div>
    <div class="actions">
      <button
        class="small ghost"
        disabled={@covered == patch_count}
        on.click={hands.cover_all(true)}
      >
        "Wrap all"
      </button>
      <button class="small ghost" disabled={@covered == 0} on.click={hands.cover_all(false)}>
        "Peel all"
      </button>
      <button class="small ghost" disabled={not hands.can_undo} on.click={hands.undo_foil()}>
        "Undo"
      </button>
      <label>
        <input
          type="checkbox"
          role="switch"
          checked={hands.is_peeking}
          on.change={hands.toggle_peeking()}
        />
        "Peek"
      </label>
    </div>
    <p class="hint">"Drag on the jar. No light gets through foil, even while you peek under it."</p>
  </section>
}

view ToolButton(tool: Tool, icon: icons.Drawing, label: Str) {
  <button aria-pressed={hands.tool == tool} on.click={hands.choose(tool)}>
    <Icon name={icon}/>{label}
  </button>
}
