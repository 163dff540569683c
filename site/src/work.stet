// All that Undo takes back, which is what's set on the page and the talk, and its form in a link.
import json { Json }
import ./dial { Scale }
import ./mortar { VoiceId }
import ./setup { Setup }
import ./talk { Caption, Picture, Talk, most_steps }

pub data Work { setup: Setup, talk: Talk = Talk() }

data SetupLink { setup: setup.Link, colors: List<VoiceId> }
data StepLink { caption: Caption, shows: Picture, saved: SetupLink }
data TalkLink { page: SetupLink, steps: List<StepLink> }
TalkLink is Json

fn link_to(given: Setup) -> SetupLink {
  SetupLink { setup: given.link(), colors: given.mortar.voices.map(voice => voice.id) }
}

pub fn Work.encode(self) -> Text {
  steps = @talk.steps.map(step => StepLink {
    caption: step.caption,
    shows: step.picture,
    saved: link_to(step.setup),
  })

  json.encode(TalkLink { page: link_to(@setup), steps })
}

// Returns none unless all of the link can be read.
pub fn decode(text: Str) -> Work? {
  link = try json.try_decode<TalkLink>(text)
  if link.steps.size > most_steps { return none }
  var opened = Work { setup: try link.page.setup.open(link.page.colors) }
  for step in link.steps {
    var saved = try step.saved.setup.open(step.saved.colors)

    // Only a link that's written by hand has a speed that's off the dial. The page would show the
    // dial's end for it, so the list and the presentation do too.
    saved.speed = Scale.covering(saved.mortar).limit(saved.speed)
    opened.talk.add(saved, step.caption, step.shows)
  }

  opened
}
