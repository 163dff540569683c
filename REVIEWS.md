# Reviews

## 2027-01-08, at 7699113

I drove the built site in Chromium and measured its sound, but didn't judge it by ear. I tried:

- about 100 odd phrases, and 150 random pairs, whose rates, ratios and kinds of suggested speed matched
  Python's fractions;
- some 1,400 random presses, checking Undo, reloads and the ceiling along the way;
- each loudness, alone and beside another voice, by the keys, during a sweep, and 15 ways of writing it
  in a link;
- links with odd text, links cut short or pasted over a talk, Back, a full mortar on a slide, and a phone.

I found no bug in the loudness setting itself, and no proved rule that failed.

### Bugs, worst first

**1. Two voices with the same rate can cancel each other, or sound an octave too high.**

- Input: press Clear, add "fork: 3,520 Hz" at real time, and turn the sound on. Add "flute: 3,520 Hz",
  and then mute and unmute flute several times.
- Right: the same sound each time, and no weaker than one voice alone. Equal rates strike together, and
  both cards say "Tone · 3,520 Hz". Turning the sound off and on does give that, with a peak of 0.117,
  where one voice alone has 0.059.
- Seen: a different peak after each unmuting, from 0.010 to 0.117, which then stays. In 6 of 16 tries, the
  two were weaker than one. At 440 Hz it was from 0.118 to 0.303, where one alone has 0.152.
- A talk does it too. With fork alone as step 1 and both as step 2, step 2 was from 0.015 to 0.117 in
  16 showings.
- Lower down, the pitch changes. With just "human heart: 70 bpm" and "seventy heartbeats a minute", at
  2 minutes each second, both cards say 140 Hz. In 3 of 24 tries, the strongest pitch was 280 Hz.

**2. A range in words is read as one far larger number.**

- Input: add "meteors: between a hundred and a thousand a day".
- Right: refuse it, as "between 100 and 1,000 a day" is refused. It gives two counts, and no reading of
  it is over 1,000 a day. The reader knows each of its number words, so README.md's limits don't cover it.
- Seen: it's added at 505/432 a second, which is 101,000 a day. The field's reading is "≈1.17 a second",
  which doesn't make the mistake plain. Likewise "between two hundred and three thousand a day" is 203,000
  a day, and "between a thousand and a million a second" is 1,001,000,000 a second.

**3. Sweep stands still after the fastest voice is removed.** This one is minor.

- Input: start from "A clock", press Home on the dial, press Sweep, and a second later remove quartz crystal.
- Right: the sweep goes on from the dial's new low end, since its button still says "Stop".
- Seen: the speed stayed at 10 milliseconds for 12 seconds before it moved again.

### For the owner to decide

I saw each of these. README.md gives most as choices or limits, but they could hurt a user.

- **A reload or a link can swap two names.** Press Clear, add "15 breaths a minute" and "70 heartbeats a
  minute", rewrite the first as "140 heartbeats a minute", and add a step. Its slide calls the faster one
  "heartbeats 2". After a reload the slower one has that name, so a caption would point to the wrong
  voice. README.md says that links hold no names, but mentions only a twin that was removed.
- **400% is no louder than 200% for a voice that's alone** (a peak of 0.303 for both, at 440 Hz). Beside
  one other voice, going from 100% to 400% makes it 1.6 times as high, and drops the other to 0.4.
- **Some phrases give a false rate, with only the field's reading as a warning.** "2 M views a day" is two
  a day, "point five a day" is five, "10.000 steps a day" is ten, and "pills x3 daily" is one. "A half
  marathon every year" is one in two years, and "a magnitude 8 earthquake a year" is eight a year. "A pill
  a day taken over a week" is one a week, and "births: half a million a hundred years" is one in two
  million years.
- **"Mute the other voices" can lose track.** Mute meals by hand, turn it on, reload and turn it off, and
  meals are unmuted. Turn it on, add a rate, and turn it on and off, and the first three stay muted.
- **Undo goes back only 100 changes,** which README.md doesn't say.
- **The address can lag a change by 0.4 seconds.** A step that was added 0.2 seconds before a reload was lost.
- **A hand-written link can spoil a talk.** Open one whose speed is "1.000…01", with 900 zeros, add a step
  and reload. The talk's link can't be read, and there was no warning when the step was added.
