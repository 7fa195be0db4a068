import icons { Icon }
import ../rules/clock { time_text }
import ../state/playback { Speed }

pub view Transport() {
  <div class="transport">
    <p id="clock">{time_text(playback.minute)}</p>
    <button class="primary" on.click={playback.play_or_pause()}>
      if playback.is_playing {
        <Icon name={icons.pause}/>"Pause"
      } else {
        <Icon name={icons.play}/>"Play"
      }
    </button>
    <button on.click={playback.play_from_opening()}><Icon name={icons.rotate_ccw}/>"Replay"</button>
    <div class="segmented" role="group" aria-label="Speed">
      for speed in Speed.all {
        <button aria-pressed={speed == playback.speed} on.click={playback.set_speed(speed)}>
          {speed.title}
        </button>
      }
    </div>
  </div>
}
