// The rates that have been typed, and what each one has become.
import icons { Icon }
import ../mortar { Heard, Voice, loudness_settings, most_voices, usual_loudness }
import ../session
import ../wording
import ./rate_form { RateForm }

pub view RateList() {
  <section class="rates" aria-label="Rates">
    <header>
      <h2>"Rates"</h2>
      <button class="ghost small" disabled={not session.can_undo} on.click={session.take_back()}>
        <Icon name={icons.undo_2}/>"Undo"
      </button>
      <button class="ghost small" disabled={session.heard.is_empty()} on.click={session.empty()}>
        "Clear"
      </button>
    </header>
    if session.mortar.is_full() {
      <p class="full">"The mortar holds {most_voices} pestles. Remove one to add another."</p>
    } else {
      <RateForm label="New rate" button="Add" on.rate={session.add(value)}/>
    }
    <ul tabindex="-1">
      for heard in session.heard key (heard.voice.id, heard.voice.rate.phrase) {
        <RateRow heard={heard}/>
      }
    </ul>
  </section>
}

view RateRow(heard: Heard) {
  var is_editing = false
  live voice = heard.voice

  fn stop_editing() {
    @is_editing = false
    Window.focus("edit-{@voice.id}")
  }

  <li class="voice-{@voice.id}" class.is-quiet={not heard.is_sounding()}>
    if @is_editing {
      <div class="editor" on.keydown.escape={stop_editing()}>
        <RateForm
          label="Rate of {@voice.name}"
          button="Save"
          first_phrase={@voice.rate.phrase}
          on.rate={
            stop_editing()
            session.rewrite(@voice.id, value)
          }
        >
          <button type="button" class="ghost icon" aria-label="Cancel" on.click={stop_editing()}>
            <Icon name={icons.x}/>
          </button>
        </RateForm>
      </div>
    } else {
      <button
        id="edit-{@voice.id}"
        class="plain phrase"
        aria-label="Edit {@voice.rate.phrase}"
        on.click={@is_editing = true}
      >
        {@voice.rate.phrase}<Icon name={icons.pencil}/>
      </button>
      <div class="buttons">
        <MuteButton voice={@voice}/>
        <button
          class="ghost icon small"
          aria-label="Remove {@voice.name}"
          on.click={session.remove(@voice.id)}
        >
          <Icon name={icons.x}/>
        </button>
      </div>
      <p class="becomes"><b>{heard.label()}</b>" · {wording.how_often(heard.hertz)}"</p>
      <div class="last-line">
        <p class="exact">"{@voice.rate.per_second.written()} per real second"</p>
        <LoudnessChoice voice={@voice}/>
      </div>
    }
  </li>
}

view MuteButton(voice: Voice) {
  <button
    class="ghost icon small"
    aria-label="{if voice.is_muted() { "Unmute" } else { "Mute" }} {voice.name}"
    on.click={session.set_muted(voice.id, not voice.is_muted())}
  >
    <Icon name={if voice.is_muted() { icons.volume_x } else { icons.volume_2 }}/>
  </button>
}

view LoudnessChoice(voice: Voice) {
  <label class="loudness" class.is-changed={voice.loudness != usual_loudness}>
    "Loudness"
    <select
      aria-label="Loudness of {voice.name}"
      value={voice.loudness}
      on.change={session.set_loudness(voice.id, value)}
    >
      for percent in loudness_settings { <option value="{percent}">"{percent}%"</option> }
    </select>
  </label>
}
