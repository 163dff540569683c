// The speed of time, and the ways to change it.
import icons { Icon }
import extra/undo { History }
import ../fraction { Fraction, whole }
import ../rate
import ../session
import ../wording
import ./time_dial { TimeDial }

fn against_real_time(speed: Fraction) -> Text {
  if speed == whole(1) { return "That’s real time" }
  if speed.is_below(whole(1)) { return "Slowed down {wording.number(speed.inverse())} times" }
  "Sped up {wording.number(speed)} times"
}

pub view TimePanel() {
  // Every change to the rates goes through the history, so nothing on this panel makes one.
  claim never uses History.change
  claim never uses History.undo

  <section class="time" aria-label="Speed of time">
    <p class="readout">
      <span>"Each second holds"</span>
      <strong>{wording.span(session.speed)}</strong>
      <span>{against_real_time(session.speed)}</span>
    </p>
    <TimeDial/>
    <div class="buttons">
      <SpeedButton label="÷ 2" speed={session.speed.over(whole(2))}/>
      <SpeedButton label="× 2" speed={session.speed.times(whole(2))}/>
      <SpeedButton label="Real time" speed={whole(1)}/>
      <button class="small sweep" on.click={session.toggle_sweep()}>
        if session.is_sweeping {
          <Icon name={icons.pause}/>"Stop"
        } else {
          <Icon name={icons.fast_forward}/>"Sweep"
        }
      </button>
    </div>
    <SpeedForm/>
    <p class="key">
      "Each arc shows where a voice is heard: dotted as beats, from one every 10 seconds, "
      "then solid as a tone, from 20 to 20,000 a second."
    </p>
  </section>
}

view SpeedButton(label: Str, speed: Fraction) {
  <button
    class="small"
    disabled={session.scale.limit(speed) != speed}
    on.click={session.set_speed(speed)}
  >
    {label}
  </button>
}

view SpeedForm() {
  var typed = ""
  var problem = ""

  fn submit() {
    speed = rate.parse_span(@typed) else {
      @problem = "Type a span of time, such as “3 weeks”."
      return
    }

    session.set_speed(speed)
    @problem = if session.speed == speed {
      ""
    } else {
      "The dial stops here, where every voice is silent."
    }

    @typed = ""
  }

  <form on.submit={submit()} on.focusout={@problem = ""}>
    <input
      aria-label="Time in each second"
      placeholder="Or type it: 3 weeks"
      autocomplete="off"
      value={edit @typed}
    />
    <button>"Set"</button>
    if not @problem.is_empty() { <p class="danger" role="alert">{@problem}</p> }
  </form>
}
