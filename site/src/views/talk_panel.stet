// The steps of the talk, and the ways to add and change them.
import icons { Icon }
import ../presenter
import ../session
import ../talk { Caption, Picture, Step, longest_caption, most_steps }
import ../wording

pub view TalkPanel() {
  <section class="talk" aria-label="Talk" tabindex="-1">
    <header>
      <h2>"Talk"</h2>
      <button disabled={session.steps.is_empty()} on.click={presenter.start()}>
        <Icon name={icons.presentation}/>"Present"
      </button>
    </header>
    if session.steps.is_empty() {
      <p class="hint">"Save what’s set now as a step. Then present your steps with a clicker."</p>
    } else {
      <ol>
        for place, step in session.steps key (step.id, step.caption) {
          <StepRow step={step} place={place}/>
        }
      </ol>
    }
    if session.current.talk.is_full() {
      <p class="hint">"A talk holds {most_steps} steps. Remove one to add another."</p>
    } else {
      <NewStep/>
    }
  </section>
}

view NewStep() {
  var wanted = Picture.mortar
  live picture = if session.pair is none { Picture.mortar } else { @wanted }

  <CaptionForm
    label="Caption"
    button="Add step"
    on.caption={
      session.add_step(session.shown, value, @picture)
      @wanted = :mortar
    }
  >
    <PictureChoice
      label="View of the new step"
      chosen={@picture}
      has_pair={session.pair is not none}
      on.choose={@wanted = value}
    />
  </CaptionForm>
}

view StepRow(step: Step, place: Size) {
  var is_editing = false
  live name = "step {place + 1}"

  fn stop_editing() {
    @is_editing = false
    Window.focus("caption-{step.id}")
  }

  <li class="step">
    <b class="place">"{place + 1}"</b>
    if @is_editing {
      <div class="editor" on.keydown.escape={stop_editing()}>
        <CaptionForm
          label="Caption of {@name}"
          button="Save"
          first_caption={step.caption}
          on.caption={
            stop_editing()
            session.recaption_step(place, value)
          }
        >
          <button type="button" class="ghost icon" aria-label="Cancel" on.click={stop_editing()}>
            <Icon name={icons.x}/>
          </button>
        </CaptionForm>
      </div>
    } else {
      <div class="words">
        <button
          id="caption-{step.id}"
          class="plain caption"
          aria-label="Recaption {@name}"
          on.click={@is_editing = true}
        >
          if step.caption.is_blank() { <i>"No caption"</i> } else { "{step.caption}" }
          <Icon name={icons.pencil}/>
        </button>
        <p class="pace">"{wording.span(step.setup.speed)} each second"</p>
      </div>
      <StepControls step={step} place={place} name={@name}/>
    }
  </li>
}

view StepControls(step: Step, place: Size, name: Str) {
  <div class="controls">
    <PictureChoice
      label="View of {name}"
      chosen={if step.compared() is none { :mortar } else { :comparison }}
      has_pair={step.setup.mortar.pair() is not none}
      on.choose={session.switch_step(place, value)}
    />
    <button class="ghost small" aria-label="Open {name}" on.click={session.open(step.setup)}>
      "Open"
    </button>
    <button
      class="ghost small"
      aria-label="Save over {name}"
      on.click={session.save_over_step(place, session.shown)}
    >
      "Save over"
    </button>
    <button
      class="ghost icon small"
      aria-label="Move {name} up"
      disabled={place == 0}
      on.click={session.move_step(place, place - 1)}
    >
      <Icon name={icons.arrow_up}/>
    </button>
    <button
      class="ghost icon small"
      aria-label="Move {name} down"
      disabled={place + 1 == session.steps.size}
      on.click={session.move_step(place, place + 1)}
    >
      <Icon name={icons.arrow_down}/>
    </button>
    <button
      class="ghost icon small"
      aria-label="Remove {name}"
      on.click={session.remove_step(place)}
    >
      <Icon name={icons.x}/>
    </button>
  </div>
}

view PictureChoice(label: Str, chosen: Picture, has_pair: Bool, on.choose: Picture) {
  <select aria-label={label} disabled={not has_pair} value={chosen} on.change={on.choose(value)}>
    for picture in Picture.all { <option value={picture.name}>{picture.label}</option> }
  </select>
}

// The field has no `maxlength`, which would count an emoji as two characters.
view CaptionForm(
  label: Str,
  button: Str,
  first_caption: Str? = none,
  on.caption: Caption,
  children: view(),
) {
  var typed = "{first_caption else ""}"
  live is_too_long = Caption.of(@typed) is none

  fn submit() {
    caption = Caption.of(copy @typed) else return
    @typed = ""
    on.caption(caption)
  }

  <form on.submit={submit()}>
    <input
      aria-label={label}
      aria-invalid={@is_too_long}
      placeholder="A caption for the audience"
      autocomplete="off"
      autofocus={first_caption is not none}
      value={edit @typed}
    />
    children()
    <button>{button}</button>
    if @is_too_long {
      <p class="danger" role="alert">"That’s too long. Keep it to {longest_caption} characters."</p>
    }
  </form>
}
