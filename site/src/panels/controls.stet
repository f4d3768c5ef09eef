// The buttons that release the caboose and follow its trip.
import icons { Icon }
import ../state/ride { Speed }

pub view Controls() {
  <div class="controls">
    <button class="primary" on.click={if ride.is_out { ride.recall() } else { ride.release() }}>
      if ride.is_out {
        <Icon name={icons.rotate_ccw}/>"Back to the yard"
      } else {
        <Icon name={icons.play}/>"Release the caboose"
      }
    </button>
    <div class="segmented" role="group" aria-label="Speed">
      for speed in Speed.all {
        <button aria-pressed={ride.speed == speed} on.click={ride.set_speed(speed)}>
          {speed.label}
        </button>
      }
    </div>
    <button disabled={not ride.is_out or ride.ending == :shed} on.click={ride.toggle_pause()}>
      if ride.is_paused { "Roll on" } else { "Pause" }
    </button>
    <button disabled={not ride.is_underway} on.click={ride.skip_to_end()}>"Skip"</button>
  </div>
}
