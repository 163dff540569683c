// The form in a link of a talk, with the page's own setup. The names of the fields are in links
// that people have kept.
import json { Json }
import ../dial { Scale }
import ../mortar { VoiceId }
import ../setup { Setup }
import ../talk { Caption, Picture, most_steps }
import ../work { Work }
import ./setup_link { SetupForm }

// A talk keeps each voice's color, so that it's the same from one step to the next.
data ColoredForm { setup: SetupForm, colors: List<VoiceId> }
data StepForm { caption: Caption, shows: Picture, saved: ColoredForm }
data TalkForm { page: ColoredForm, steps: List<StepForm> }
TalkForm is Json

fn ColoredForm.of(given: Setup) -> ColoredForm {
  ColoredForm { setup: SetupForm.of(given), colors: given.mortar.voices.map(voice => voice.id) }
}

fn ColoredForm.to_setup(self) -> Setup? { @setup.to_setup(@colors) }

pub fn encode(given: Work) -> Text {
  steps = given.talk.steps.map(step => StepForm {
    caption: step.caption,
    shows: step.picture,
    saved: ColoredForm.of(step.setup),
  })

  json.encode(TalkForm { page: ColoredForm.of(given.setup), steps })
}

// Returns none unless all of the link can be read.
pub fn decode(text: Str) -> Work? {
  form = try json.try_decode<TalkForm>(text)
  if form.steps.size > most_steps { return none }
  var opened = Work { setup: try form.page.to_setup() }
  for step in form.steps {
    var saved = try step.saved.to_setup()

    // Only a link that's written by hand has a speed that's off the dial. The page would show the
    // dial's end for it, so the list and the presentation do too.
    saved.speed = Scale.covering(saved.mortar).limit(saved.speed)
    opened.talk.add(saved, step.caption, step.shows)
  }

  opened
}
