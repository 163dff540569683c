// Two chosen voices side by side: their ratio, and the speeds at which to hear it.
import icons { Icon }
import ../audio/speaker
import ../comparing { Suggestion }
import ../fraction { Fraction }
import ../mortar { Pair, Voice, VoiceId }
import ../pattern { Pattern }
import ../presenter
import ../session
import ../wording
import ./labels
import ./wheel { Wheel }

pub view Comparison() {
  <section class="comparison" aria-label="Compare two">
    if session.pair is some(pair) {
      <PairDetails pair={pair}/>
    } else {
      <div class="column">
        <h2>"Compare two"</h2>
        <p class="muted">"Once there are two rates, the pattern they make is drawn here."</p>
      </div>
    }
  </section>
}

view PairDetails(pair: Pair) {
  live cycle = Pattern(pair.ratio())

  <div class="column">
    <h2>"Compare two"</h2>
    <div class="choices">
      <VoiceChoice
        label="First voice"
        chosen={pair.first.id}
        on.choose={session.choose_pair(value, pair.second.id)}
      />
      "and"
      <VoiceChoice
        label="Second voice"
        chosen={pair.second.id}
        on.choose={session.choose_pair(pair.first.id, value)}
      />
    </div>
    <Ratio pair={pair} cycle={@cycle}/>
    <p class="repeat">{describe_repeat(pair, @cycle)}</p>
    <p class="interval muted">
      "No speed changes that ratio. The nearest musical interval is {wording.interval(pair.ratio())}."
    </p>
  </div>
  <Wheel pair={pair} cycle={@cycle}/>
  <Speeds slow={pair.slow()} fast={pair.fast()}/>
}

pub view Ratio(pair: Pair, cycle: Pattern, is_projected: Bool = false) {
  <p class="ratio">
    // A figure that's rounded brings its own sign.
    if not cycle.is_exact and not wording.is_rounded(cycle.fast) { <b>"≈"</b> }
    <Strikes voice={pair.fast()} count={cycle.fast} is_projected={is_projected}/>
    <b>":"</b>
    <Strikes voice={pair.slow()} count={cycle.slow} is_projected={is_projected}/>
  </p>
}

pub fn describe_repeat(pair: Pair, cycle: Pattern) -> Text {
  length = wording.bare_span(cycle.length(pair))
  ratio = pair.ratio()
  exact_ratio = "The exact ratio is {ratio.top} : {ratio.bottom}."
  match cycle.ending(pair) {
    :together if wording.is_rounded(cycle.fast) =>
      "In real time, their pattern repeats every {length}. {exact_ratio}"
    :together => "In real time, their pattern repeats every {length}."
    :near(miss) => "In real time, their pattern nearly repeats every {length}, "
      + "and misses by {wording.span(miss)}. {exact_ratio}"
    :apart(miss) =>
      "The wheel shows only the start of a longer pattern: its first {length}, in real time. "
        + "At the end of that, they miss by {wording.span(miss)}. {exact_ratio}"
  }
}

view VoiceChoice(label: Str, chosen: VoiceId, on.choose: VoiceId) {
  <select class="voice-{chosen}" aria-label={label} value={chosen} on.change={on.choose(value)}>
    for voice in session.mortar.voices { <option value="{voice.id}">{voice.name}</option> }
  </select>
}

view Strikes(voice: Voice, count: Fraction, is_projected: Bool) {
  <span class="voice-{voice.id}">
    <b>{wording.number(count)}</b>" "
    <small>{labels.name_in_ratio(voice.name, is_projected)}</small>
    // A slide has no cards to say what each voice has become.
    if is_projected {
      heard = voice.heard_at(presenter.speed)
      " "
      <span class="band" class.is-sounding={heard.is_sounding()}>
        {labels.band(heard, is_projected)}
      </span>
    }
  </span>
}

view Speeds(slow: Voice, fast: Voice) {
  live found = comparing.suggestions(slow.rate.per_second, fast.rate.per_second)

  <div class="column">
    <h2>"Hear them"</h2>
    for suggestion in @found {
      <Together suggestion={suggestion} slow={slow} fast={fast}/>
    }
    if @found.is_empty() {
      <p class="too-far">"No speed lets you hear both at once. {describe_bridge(slow, fast)}"</p>
      for voice in [fast, slow] {
        <SpeedCard title="{voice.name}, once a second" speed={voice.rate.per_second.inverse()}/>
      }
    }
    if session.mortar.voices.size > 2 {
      <label>
        <input
          type="checkbox"
          role="switch"
          checked={session.mortar.is_pair_alone()}
          on.change={session.set_pair_alone(checked)}
        />
        "Mute the other voices"
      </label>
    }
  </div>
}

fn describe_bridge(slow: Voice, fast: Voice) -> Text {
  for voice in session.mortar.voices {
    if comparing.is_bridge(slow.rate.per_second, voice.rate.per_second, fast.rate.per_second) {
      return "Compare each with {voice.name}, or hear them in turn."
    }
  }

  "Hear them in turn."
}

view Together(suggestion: Suggestion, slow: Voice, fast: Voice) {
  <SpeedCard title={suggestion.way.title} speed={suggestion.speed}>
    <small class="voice-{fast.id}">"{fast.name}: {wording.how_often(suggestion.fast_hertz)}"</small>
    <small class="voice-{slow.id}">"{slow.name}: {wording.how_often(suggestion.slow_hertz)}"</small>
  </SpeedCard>
}

view SpeedCard(title: Str, speed: Fraction, children: view()) {
  live is_muted = session.pair is some(pair) and (pair.first.is_muted() or pair.second.is_muted())
  live is_playing = session.speed == speed and speaker.is_on and not @is_muted

  fn play() {
    session.unmute_pair()
    session.set_speed(speed)
    speaker.turn_on()
  }

  <button
    class="plain speed"
    aria-pressed={@is_playing}
    on.click={if @is_playing { speaker.turn_off() } else { play() }}
  >
    <Icon name={if @is_playing { icons.square } else { icons.play }}/>
    <span>
      <strong>{title}</strong>
      <small>"{wording.span(speed)} each second"</small>
      children()
    </span>
  </button>
}
