// The calendar, and the controls for time.
import icons { Icon }
import ../state/shelf { Speed }

pub view TimeBar() {
  <div class="time-bar">
    <p class="day">"Day {shelf.current.day()}"</p>
    <button
      class="icon"
      aria-label={if shelf.is_paused { "Resume" } else { "Pause" }}
      on.click={shelf.toggle_pause()}
    >
      <Icon name={if shelf.is_paused { icons.play } else { icons.pause }}/>
    </button>
    <div class="segmented" role="group" aria-label="Speed">
      for speed in Speed.all {
        <button aria-pressed={speed == shelf.speed} on.click={shelf.set_speed(speed)}>
          {speed.label}
        </button>
      }
    </div>
  </div>
}
