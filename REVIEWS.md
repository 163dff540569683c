# Reviews

Bugs 1, 2, 4, 5 and 6 below have since been fixed, and a comparison slide now labels its voices. The rest
stands, and README.md gives it as limits.

## 2027-01-08, at 7699113

I drove the built site in Chromium and measured its sound, but didn't judge it by ear. I tried:

- about 100 odd phrases, and 150 random pairs, whose rates, ratios and kinds of suggested speed matched
  Python's fractions;
- some 1,400 random presses, checking Undo, reloads and the ceiling along the way;
- each loudness, alone and beside another voice, by the keys, during a sweep, and 15 ways of writing it
  in a link;
- links with odd text, links cut short or pasted over a talk, Back, a full mortar on a slide, and a phone.

I found no bug in the loudness setting itself, and no proved rule that failed.

### Bugs, worst first

**1. Two voices with the same rate can cancel each other, or sound an octave too high.**

- Input: press Clear, add "fork: 3,520 Hz" at real time, and turn the sound on. Add "flute: 3,520 Hz",
  and then mute and unmute flute several times.
- Right: the same sound each time, and no weaker than one voice alone. Equal rates strike together, and
  both cards say "Tone · 3,520 Hz". Turning the sound off and on does give that, with a peak of 0.117,
  where one voice alone has 0.059.
- Seen: a different peak after each unmuting, from 0.010 to 0.117, which then stays. In 6 of 16 tries, the
  two were weaker than one. At 440 Hz it was from 0.118 to 0.303, where one alone has 0.152.
- A talk does it too. With fork alone as step 1 and both as step 2, step 2 was from 0.015 to 0.117 in
  16 showings.
- Lower down, the pitch changes. With just "human heart: 70 bpm" and "seventy heartbeats a minute", at
  2 minutes each second, both cards say 140 Hz. In 3 of 24 tries, the strongest pitch was 280 Hz.

**2. A range in words is read as one far larger number.**

- Input: add "meteors: between a hundred and a thousand a day".
- Right: refuse it, as "between 100 and 1,000 a day" is refused. It gives two counts, and no reading of
  it is over 1,000 a day. The reader knows each of its number words, so README.md's limits don't cover it.
- Seen: it's added at 505/432 a second, which is 101,000 a day. The field's reading is "≈1.17 a second",
  which doesn't make the mistake plain. Likewise "between two hundred and three thousand a day" is 203,000
  a day, and "between a thousand and a million a second" is 1,001,000,000 a second.

**3. Sweep stands still after the fastest voice is removed.** This one is minor.

- Input: start from "A clock", press Home on the dial, press Sweep, and a second later remove quartz crystal.
- Right: the sweep goes on from the dial's new low end, since its button still says "Stop".
- Seen: the speed stayed at 10 milliseconds for 12 seconds before it moved again.

### For the owner to decide

I saw each of these. README.md gives most as choices or limits, but they could hurt a user.

- **A reload or a link can swap two names.** Press Clear, add "15 breaths a minute" and "70 heartbeats a
  minute", rewrite the first as "140 heartbeats a minute", and add a step. Its slide calls the faster one
  "heartbeats 2". After a reload the slower one has that name, so a caption would point to the wrong
  voice. README.md says that links hold no names, but mentions only a twin that was removed.
- **400% is no louder than 200% for a voice that's alone** (a peak of 0.303 for both, at 440 Hz). Beside
  one other voice, going from 100% to 400% makes it 1.6 times as high, and drops the other to 0.4.
- **Some phrases give a false rate, with only the field's reading as a warning.** "2 M views a day" is two
  a day, "point five a day" is five, "10.000 steps a day" is ten, and "pills x3 daily" is one. "A half
  marathon every year" is one in two years, and "a magnitude 8 earthquake a year" is eight a year. "A pill
  a day taken over a week" is one a week, and "births: half a million a hundred years" is one in two
  million years.
- **"Mute the other voices" can lose track.** Mute meals by hand, turn it on, reload and turn it off, and
  meals are unmuted. Turn it on, add a rate, and turn it on and off, and the first three stay muted.
- **Undo goes back only 100 changes,** which README.md doesn't say.
- **The address can lag a change by 0.4 seconds.** A step that was added 0.2 seconds before a reload was lost.
- **A hand-written link can spoil a talk.** Open one whose speed is "1.000…01", with 900 zeros, add a step
  and reload. The talk's link can't be read, and there was no warning when the step was added.

## 2027-01-08, a second review, at 5dd6ff5

The code is the same as above, so I looked elsewhere. I drove the built site in Chromium with real mouse
and key events, and measured its sound, but didn't judge it by ear. I tried:

- about 160 phrases, mostly compound numbers, ranges and pasted punctuation;
- the dial's labels at four window sizes, dragging past its ends, and its keys in all six sets;
- double clicks, moving and removing steps while one is being recaptioned, and a clicker's keys with the
  focus on each of a slide's buttons;
- the timing of thumps over 33 seconds, during edits and through a glide, and turning the sound on and
  off about 250 times, quickly;
- Back with and without the browser's page cache, a hidden tab, and odd captions through a reload;
- 12 awkward slides at seven window sizes, and a sweep of eight rates of 86 digits each, which kept
  above 50 frames a second.

No proved rule failed in any of these. The bugs are numbered on from the first review's.

### Bugs, worst first

**4. "Dozen" after "hundred", "thousand" or the like adds 12, where it should multiply by 12.**

- Input: add "two hundred dozen eggs a day".
- Right: 2,400 a day, which is what "200 dozen eggs a day" gives. It's one count with one meaning, and
  the reader knows each of its words, so README.md's limits don't cover it.
- Seen: it's added at 53/21600 a second, which is 212 a day. The field's reading is "one every ≈6.79
  minutes", which doesn't make the mistake plain. "A thousand dozen eggs a day" is 1,012 a day, and
  "7.8 billion dozen eggs a year" is 7,800,000,012 a year, and not 93.6 billion.
- Other numbers that stand side by side are added too, where they should be multiplied or refused.
  "Eggs: two dozen twice a day" is 26 a day, though "eggs: 24 twice a day" is refused. "A billion million
  a day" is 1,001,000,000 a day, though "a million billion a day" is 10¹⁵.

**5. Unmuting a tone can weaken its own pitch, if another voice is an octave below.** This widens bug 1
to rates that differ, so try it when that one is fixed.

- Input: press Clear, add "low: 220 Hz" and "high: 440 Hz" at real time, set high to 50%, and turn the
  sound on. Mute and unmute high several times.
- Right: the same chord each time, since the setup is the same. Turning the sound off and on does give
  that: the part of the sound at 440 Hz is 0.135 high every time. With high muted it's 0.063, which is
  low's overtone.
- Seen: from 0.018 to 0.135 in 16 unmutings, and it stays where it lands. In 4 of them there was less at
  440 Hz than with high muted, though its card said "Tone · 440 Hz". With both at 100%, it was from 0.080
  to 0.206, where it should be 0.207. So an explainer's demonstration of an octave changes from try to try.

**6. A number with a typographic hyphen is left out of the count.** Pasted text can have one, and it
looks just like "-".

- Input: add "twenty‑five thousand steps a day", where the hyphen is the no-break one, U+2011.
- Right: 25,000 a day, as with "-", or else refuse it. README.md says that a count that can be read only
  in part is refused.
- Seen: it's added at 1,000 a day, and named "twenty‑five steps". "Seventy‑two beats every minute" is one
  a minute, with U+2011 or U+2010, though with an en dash it's refused.

**7. A click on the end of a dial's label sets another speed.** This one is minor.

- Input: start from "Deep time", and click the last three pixels or so of the label "10,000 yr".
- Right: 10,000 years each second, as the rest of that label gives.
- Seen: from 59,400 to 65,000 years, at each of four window sizes. No other label that I tried did this.

### For the owner to decide

I saw each of these.

- **Undo can lose a step for good, since there's no Redo.** Add a step, press "× 2", and press Undo to
  take back the speed. The step goes too, from the page and from the address. Undo stands under "Rates",
  and doesn't say what it will take back.
- **A comparison slide doesn't label a silence.** Mute heartbeats, add a step that shows the comparison,
  and present. It gives 14 : 3, and nothing says that one of the two is muted. Nor does it say that a
  voice is out of hearing, or how often one is heard. Only the mortar's slide does.
- **"365 days a year" is refused,** as are "twelve months a year" and "two night shifts a week", with
  "Give one count above zero". "Days: 365 a year" works. README.md doesn't give this limit.
- **Two voices can have the same label on a slide.** "Blue whale heart at rest" and "blue whale heart
  diving" are both "blue whale heart…", and a long name loses the "2" that tells it from its twin.
  Other alphabets are cut shorter, so "сердцебиение слона" is "сердцеби…".
- **A glide stops while its tab is hidden, and the sound goes on.** One from 220 to 880 Hz was at 360 Hz
  five seconds after I changed tabs, and jumped to 880 Hz when I came back.
- **More phrases give a false rate,** under README.md's limits on unknown words and on a name's number.
  "Forty-odd emails every day" is one a day, and "tens of meteors every hour" is one an hour, though
  "dozens of" is refused. "A thousand 911 calls a day" is 1,911 a day.
