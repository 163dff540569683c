// The switch for sound, its volume, and a meter that ends at the ceiling.
import icons { Icon }
import ../audio/speaker

pub view SoundControls() {
  <div class="sound">
    <div class="levels">
      <label for="volume">"Volume"</label>
      <input
        id="volume"
        type="range"
        min="0"
        max="100"
        value={speaker.volume}
        on.input={speaker.set_volume(value)}
      />
      <label for="output">"Output"</label>
      <meter id="output" value={speaker.output}></meter>
      <span>"ceiling"</span>
    </div>
    <button class.primary={not speaker.is_on} on.click={speaker.toggle()}>
      if speaker.is_on {
        <Icon name={icons.volume_x}/>"Turn sound off"
      } else {
        <Icon name={icons.volume_2}/>"Turn sound on"
      }
    </button>
    if speaker.has_failed {
      <p class="danger" role="alert">"This browser couldn’t start the sound."</p>
    }
  </div>
}
