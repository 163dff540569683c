// The switch for sound, its volume, and a meter that ends at the ceiling.
import icons { Icon }
import ../audio/speaker

// A slide has a sound button of its own, with the same words.
pub const failure_message = "This browser couldn’t start the sound."
pub live button_label = if speaker.is_on { "Turn sound off" } else { "Turn sound on" }

pub view SoundControls() {
  <div class="sound">
    <div class="levels">
      <label for="volume">"Volume"</label>
      <input
        id="volume"
        type="range"
        min="0"
        max="100"
        value={speaker.volume}
        on.input={speaker.set_volume(value)}
      />
      <label for="output">"Output"</label>
      <meter id="output" value={speaker.output}></meter>
      <span>"ceiling"</span>
    </div>
    <button class.primary={not speaker.is_on} on.click={speaker.toggle()}>
      <Icon name={if speaker.is_on { icons.volume_x } else { icons.volume_2 }}/>{@button_label}
    </button>
    if speaker.has_failed {
      <p class="danger" role="alert">{failure_message}</p>
    }
  </div>
}
