// The two voices that are being compared.
part of mortar

// Two different voices, in the order that they were chosen.
pub data Pair { first: Voice, second: Voice }

fn Pair.has(self, id: VoiceId) -> Bool { @first.id == id or @second.id == id }

fn Pair.is_first_slower(self) -> Bool { @first.rate.per_second.is_below(@second.rate.per_second) }

pub fn Pair.slow(self) -> Voice {
  if @is_first_slower() { @first } else { @second }
}

pub fn Pair.fast(self) -> Voice {
  if @is_first_slower() { @second } else { @first }
}

pub fn Pair.ratio(self) -> Fraction {
  spec slow = @slow().rate.per_second
  spec fast = @fast().rate.per_second
  claim (@slow(), @fast()) == (@first, @second) or (@slow(), @fast()) == (@second, @first)
  claim result.equals(fast.n() * slow.d(), fast.d() * slow.n()) and result.n() >= result.d()

  @fast().rate.per_second.over(@slow().rate.per_second)
}

// The voices being compared. If a chosen one is missing, the earliest other voice stands in.
pub fn Mortar.pair(self) -> Pair? {
  claim (result is none) == (@voices.size < 2)
  claim if result is some(found) { found.first.id != found.second.id }
  claim if result is some(found) { @voices.has(found.first) and @voices.has(found.second) }

  if @voices.size < 2 { return none }
  first = @voices.first_where(it => it.id == @chosen.0)
    else try @voices.first_where(it => it.id != @chosen.1)
  second = @voices.first_where(it => it.id == @chosen.1 and it.id != first.id)
    else try @voices.first_where(it => it.id != first.id)
  Pair { first, second }
}

// A stand-in becomes the chosen voice, or else the next voice to get the missing id would jump into
// the pair.
fn Mortar.settle_pair(edit self) {
  if @pair() is some(shown) { @chosen = (shown.first.id, shown.second.id) }
}

pub spec fn is_pair_chosen(now: Mortar, before: Mortar, first: VoiceId, second: VoiceId) -> Bool {
  differ_only_in_muting(now.voices, before.voices)
    and (before.is_pair_alone() or now.voices == before.voices)
    and (if before.is_pair_alone() and now.pair() is some(next) {
      is_all_muted_but(now.voices, before.voices, next)
    })
    and if first != second and before.has(first) and before.has(second) {
      now.pair() is some(shown) and shown.first.id == first and shown.second.id == second
    }
}

// Choosing one voice for both sides swaps them.
pub fn Mortar.choose_pair(edit self, first: VoiceId, second: VoiceId) {
  claim is_pair_chosen(self, old self, first, second)

  shown = @pair() else return
  was_alone = @is_pair_alone()
  @chosen = if first == second { (shown.second.id, shown.first.id) } else { (first, second) }
  @settle_pair()
  if was_alone and @pair() is some(next) {
    @mute_all_but(next)
    prove @pair()?.first.id == next.first.id and @pair()?.second.id == next.second.id
  }
}

pub spec fn is_pair_unmuted(now: Mortar, before: Mortar) -> Bool {
  differ_only_in_muting(now.voices, before.voices)
    and now.chosen == before.chosen
    and if before.pair() is some(kept) {
      every i, was in before.voices {
        now.voices[i].muting == if kept.has(was.id) { :unmuted } else { was.muting }
      }
    }
}

pub fn Mortar.unmute_pair(edit self) {
  claim is_pair_unmuted(self, old self)

  shown = @pair() else return
  @set_muted(shown.first.id, false)
  @set_muted(shown.second.id, false)
}
