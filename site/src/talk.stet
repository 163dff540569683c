// A talk: the setups that an explainer has saved, in the order that they'll be shown.
import ./mortar { Pair, is_set_by_hand }
import ./setup { Setup }

pub const most_steps = 12
pub const longest_caption = 140

pub type Caption = Text where it.char_count() <= longest_caption

pub table Picture | label: Str {
  mortar          | "Mortar"
  comparison      | "Comparison"
}

// The id only tells a step from the others while they're moved about.
pub data Step { key id: Int, caption: Caption, picture: Picture, setup: Setup }

// The pair that a step compares. It's none if the step shows the mortar.
pub fn Step.compared(self) -> Pair? {
  claim (result is none) == (@picture == :mortar or @setup.mortar.voices.size < 2)
  claim result is none or result == @setup.mortar.pair()

  if @picture == :comparison { @setup.mortar.pair() } else { none }
}

pub type Talk { pub readonly steps: List<Step>, next_id: Int = 0 }
  claim @steps.size <= most_steps

// A step's setup is the one that was saved, but all of its muting counts as done by hand.
fn saved(take given: Setup) -> Setup {
  claim result.speed == old given.speed and is_set_by_hand(result.mortar, old given.mortar)

  given.mortar.count_muting_as_by_hand()
  given
}

// These say what each change does to the steps, both here and where the page makes it. A step is
// named by its place, from 0, and a place that has no step changes nothing.
pub spec fn is_added(
  now: [Step],
  before: [Step],
  setup: Setup,
  caption: Str,
  picture: Picture,
) -> Bool {
  if before.size == most_steps { return now == before }
  now.size == before.size + 1
    and now[..before.size] == before
    and now[before.size].caption == caption
    and now[before.size].picture == picture
    and now[before.size].setup == saved(setup)
}

pub spec fn is_recaptioned(now: [Step], before: [Step], place: Size, caption: Caption) -> Bool {
  now.size == before.size and every i, was in before {
    now[i] == if i == place { Step { ..was, caption } } else { was }
  }
}

pub spec fn is_switched(now: [Step], before: [Step], place: Size, picture: Picture) -> Bool {
  now.size == before.size and every i, was in before {
    now[i] == if i == place { Step { ..was, picture } } else { was }
  }
}

pub spec fn is_saved_over(now: [Step], before: [Step], place: Size, setup: Setup) -> Bool {
  now.size == before.size and every i, was in before {
    now[i] == if i == place { Step { ..was, setup: saved(setup) } } else { was }
  }
}

spec fn without(steps: [Step], place: Int) -> [Step] { steps[..place] + steps[place + 1..] }

pub spec fn is_removed(now: [Step], before: [Step], place: Size) -> Bool {
  now == if place < before.size { without(before, place) } else { before }
}

pub spec fn is_moved(now: [Step], before: [Step], from: Size, to: Size) -> Bool {
  if from >= before.size or to >= before.size { return now == before }
  now.size == before.size and now[to] == before[from] and without(now, to) == without(before, from)
}

pub fn Talk.new() -> Talk { Talk { steps: [] } }

pub fn Talk.is_full(self) -> Bool { @steps.size == most_steps }

// A full talk is left as it is.
pub fn Talk.add(edit self, setup: Setup, caption: Caption, picture: Picture) {
  claim is_added(@steps, old @steps, setup, caption, picture)

  if @is_full() { return }
  @steps.push(Step { id: @next_id, caption, picture, setup: saved(setup) })
  @next_id += 1
}

pub fn Talk.recaption(edit self, place: Size, caption: Caption) {
  claim is_recaptioned(@steps, old @steps, place, caption)

  if place < @steps.size { @steps[place].caption = caption }
}

pub fn Talk.switch(edit self, place: Size, picture: Picture) {
  claim is_switched(@steps, old @steps, place, picture)

  if place < @steps.size { @steps[place].picture = picture }
}

pub fn Talk.save_over(edit self, place: Size, setup: Setup) {
  claim is_saved_over(@steps, old @steps, place, setup)

  if place < @steps.size { @steps[place].setup = saved(setup) }
}

pub fn Talk.remove(edit self, place: Size) {
  claim is_removed(@steps, old @steps, place)

  if place < @steps.size { _ = @steps.remove(place) }
}

pub fn Talk.move(edit self, from: Size, to: Size) {
  claim is_moved(@steps, old @steps, from, to)

  if from >= @steps.size or to >= @steps.size { return }
  moved = @steps.remove(from)
  @steps.insert(to, moved)
}
