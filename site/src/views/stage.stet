// The mortar, with a pestle for each voice fanned out above it.
import ../mortar { Heard }
import ../presenter
import ../session
import ./pestle { Pestle }

fn caption() -> Str {
  if session.heard.is_empty() {
    return "The mortar is empty. Type how often something happens."
  }

  bands = session.heard.filter(it => not it.voice.is_muted()).map(it => it.band)
  if bands.is_empty() { return "Every voice is muted." }
  if bands.all(band => band == :too_high) {
    return "Everything is too high to hear. Turn the dial down."
  }

  if bands.has(:beats) { return "Turn the dial up, and the thumps blur into a tone." }
  if bands.has(:too_slow) { return "Keep turning, and rarer things begin to sound." }
  "A tone is just thumps, too fast to count. Turn the dial down to part them."
}

pub view Stage() {
  <figure class="stage">
    // Behind a presentation, the drawing only keeps its place.
    <Bowl heard={if presenter.is_on { [] } else { session.heard }}/>
    <figcaption>{caption()}</figcaption>
  </figure>
}

pub view Bowl(heard: [Heard], is_projected: Bool = false) {
  <svg
    class.is-projected={is_projected}
    viewBox="-345 -392 690 597"
    role="img"
    aria-label="A mortar with {heard.size.with_noun("pestle", "pestles")}"
  >
    <BackOfBowl/>
    for place, one in heard key one.voice.id {
      <Pestle heard={one} place={place} count={heard.size} is_projected={is_projected}/>
    }
    <FrontOfBowl/>
  </svg>
}

view BackOfBowl() {
  <defs>
    <linearGradient id="stone">
      <stop offset="0" stop-color="#5d554e"/>
      <stop offset="0.28" stop-color="#8a8076"/>
      <stop offset="1" stop-color="#332d29"/>
    </linearGradient>
    <linearGradient id="roundness">
      <stop offset="0" stop-color="black" stop-opacity="0.15"/>
      <stop offset="0.35" stop-color="white" stop-opacity="0.3"/>
      <stop offset="0.55" stop-color="black" stop-opacity="0.05"/>
      <stop offset="1" stop-color="black" stop-opacity="0.5"/>
    </linearGradient>
  </defs>
  <ellipse class="shadow" cy="182" rx="185" ry="19"/>
  <ellipse class="lip" cy="-10" rx="215" ry="50"/>
  <ellipse class="hollow" cy="-11" rx="197" ry="39"/>
  <ellipse class="powder" cy="10" rx="165" ry="29"/>
}

view FrontOfBowl() {
  <path class="stone" d="M-88,135 L-112,176 A112,14 0 0 0 112,176 L88,135 Z"/>
  <path class="shadow" d="M-88,135 L-97,150 Q0,182 97,150 L88,135 Z"/>
  <path
    class="stone"
    d="M-215,-10 A215,50 0 0 0 215,-10 C212,95 125,157 0,157 C-125,157 -212,95 -215,-10 Z"
  />
  <path class="lip" d="M-215,-10 A215,50 0 0 0 215,-10 L197,-11 A197,39 0 0 1 -197,-11 Z"/>
  <path class="carving" d="M-208,28 A214,52 0 0 0 208,28 M-197,55 A206,54 0 0 0 197,55"/>
  <path class="carving beads" d="M-197,45 A210,53 0 0 0 197,45"/>
}
