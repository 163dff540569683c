// Ready-made sets of rates to start from. The figures are typical or rounded ones.
import ./mortar { Mortar }
import ./rate
import ./setup { Setup }

// `one_second` is how much time passes in each second when the scene opens.
pub table Scene | title: Str         | one_second: Str {
  life          | "A life"           | "second"
  clock         | "A clock"          | "minute"
  animals       | "Hearts and wings" | "second"
  moons         | "Jupiter’s moons"  | "week"
  planets       | "Planets"          | "2 years"
  deep_time     | "Deep time"        | "50,000 years"
}

fn Scene.phrases(self) -> List<Text> {
  match self {
    :life => [
      "seventy heartbeats a minute",
      "fifteen breaths a minute",
      "two meals a day",
      "a full moon every 29.53 days",
      "one birthday a year",
    ]
    :clock => [
      "one tick a second",
      "second hand: once a minute",
      "minute hand: once an hour",
      "hour hand: twice a day",
      "quartz crystal: 32,768 Hz",
    ]
    :animals => [
      "human heart: 70 bpm",
      "elephant heart: 30 bpm",
      "mouse heart: 600 bpm",
      "hummingbird: 50 wingbeats a second",
      "honeybee: 230 wingbeats a second",
    ]
    :moons => [
      "Io every 1.769 days",
      "Europa every 3.551 days",
      "Ganymede every 7.155 days",
      "Callisto every 16.69 days",
    ]
    :planets => [
      "Venus every 224.7 days",
      "Earth every year",
      "Mars every 687 days",
      "Jupiter every 11.86 years",
      "Saturn every 29.46 years",
      "Neptune every 164.8 years",
    ]
    :deep_time => [
      "axis wobble every 26,000 years",
      "an ice age every 100,000 years",
      "Halley’s comet every 76 years",
      "a galactic orbit every 230 million years",
    ]
  }
}

pub fn Scene.setup(self) -> Setup {
  var mortar = Mortar()
  for phrase in @phrases() {
    mortar.add(rate.parse(phrase) catch _ { panic("a scene's phrases can be read") })
  }

  speed = rate.parse_span(@one_second) else panic("a scene's speed can be read")
  Setup { mortar, speed }
}
