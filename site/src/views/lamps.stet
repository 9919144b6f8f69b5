// The stand of lamps beside the jar.
import ../rules/light { Lamp, tier_count }
import ../state/bench
import ../state/lapse
import ../state/shelf

pub view LampStand() {
  <div class="stand" role="group" aria-label="Lamps">
    <span class="pole"></span>
    for tier in 0..tier_count {
      lamp = lapse.shown.lamps[tier]
      <button
        class="plain lamp lamp-{lamp.name}"
        aria-label="Lamp {tier + 1}: {lamp.label}"
        disabled={lapse.is_open}
        on.click={shelf.set_lamp(tier, next_color(lamp))}
      >
        <span class="bulb"></span>
        <span class="color">{lamp.label}</span>
      </button>
    }
  </div>
}

fn next_color(lamp: Lamp) -> Lamp { Lamp.all[(Int(lamp) + 1) % Lamp.all.size] }

table effect(lamp: Lamp) -> Str {
  :daylight => "Feeds every color"
  :amber    => "Feeds only purple"
  :red      => "Feeds green, and teal a little"
  :blue     => "Feeds only teal"
  :off      => "Leaves the mud to rust, cream and black"
}

// Buttons that set every lamp at once.
pub view LampSwitches() {
  <section>
    <h2>"Lamps"</h2>
    <div class="switches">
      for lamp in Lamp.all {
        <button
          class="lamp-{lamp.name}"
          aria-label="All lamps: {lamp.label}"
          aria-pressed={bench.jar.lighting.lamps.all(other => other == lamp)}
          data-tip={effect(lamp)}
          on.click={for tier in 0..tier_count { shelf.set_lamp(tier, lamp) }}
        >
          <span class="dot"></span>
          {lamp.label}
        </button>
      }
    </div>
    <p class="hint">
      "Amber grows purple, and red grows green. Press one lamp by the jar to change just its stripe."
    </p>
  </section>
}
