// The calendar, and the controls for time.
import icons { Icon }
import ../state/lapse
import ../state/shelf { Speed }

pub view TimeBar() {
  <div class="time-bar">
    <p class="day">"Day {lapse.shown.day()}"</p>
    if lapse.position is some(position) {
      <LapseControls position={position}/>
    } else {
      <SpeedControls/>
    }
    // This is one button in both states, so that it keeps the focus.
    <button class="primary" on.click={if lapse.is_open { lapse.close() } else { lapse.open() }}>
      if lapse.is_open { "Back to the jar" } else { <Icon name={icons.film}/> "Time-lapse" }
    </button>
  </div>
}

view SpeedControls() {
  <button
    class="icon"
    aria-label={if shelf.is_paused { "Resume" } else { "Pause" }}
    on.click={shelf.toggle_pause()}
  >
    <Icon name={if shelf.is_paused { icons.play } else { icons.pause }}/>
  </button>
  <div class="segmented" role="group" aria-label="Speed">
    for speed in Speed.all {
      <button aria-pressed={speed == shelf.speed} on.click={shelf.set_speed(speed)}>
        {speed.label}
      </button>
    }
  </div>
}

view LapseControls(position: Int) {
  <button
    class="icon"
    aria-label={if lapse.is_playing { "Stop" } else { "Play" }}
    on.click={lapse.toggle_playing()}
  >
    <Icon name={if lapse.is_playing { icons.pause } else { icons.play }}/>
  </button>
  <input
    type="range"
    aria-label="Moment"
    aria-valuetext="Day {lapse.shown.day()}"
    min="0"
    max={lapse.last_position}
    value={position}
    on.input={lapse.seek(value)}
  />
}
