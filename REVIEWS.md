# Reviews

## 2027-01-08, at c4b593b

### What was tried
- The built program on a pseudo-terminal, in real time: double taps from 0 to 235 ms apart, a doubled
  losing choice in practice, retrying after a best score, junk bytes, an arrow that comes in two
  pieces, a 1 by 1 terminal, Ctrl-Z and SIGTSTP under a shell, short and long hold-ups, and a
  terminal that takes output slowly or not at all.
- Tests that weren't kept: every key of every song doubled, at 4 offsets and 26 gaps, which never
  changed a choice; 30,000 random beats, keys and waits, in which practice never changed a best
  score; and First Sip's pointer on every winnable path of 20,000 deals, which was never wrong.

### Bugs
**1. While the terminal isn't taking output, keys that come on time miss their beats, and are played
later.** It takes a stalled or very slow terminal whose keys still get through, so it should be rare.
- *Input:* `tmp/main --seed 3` on a pseudo-terminal, and Enter for First Sip. Send every key on time,
  choosing Flip, Pass, Swap, Pass. Stop reading the program's output just after the fifth beat, and
  start again 3 s later. Keep sending the keys meanwhile.
- *Right answer:* three stars and 1900. By rule 8 of NOTES.md, the right key within a beat's window
  hits it, and each key was in the program's input on time. NOTES.md lets the song play on "unseen"
  here, but doesn't let it ignore keys. If this counts as a hold-up instead, the song must pause and
  drop the keys.
- *What it did:* it didn't pause, missed all three beats, and then counted the three keys as strays,
  for a timing of 45%. The results were no stars, 1570 and "Lost in bar 1: you missed the choice".
- A stall of 1.2 s from the seventh beat loses the round too. After a stall from there to the last
  beat, the last choice was a Flip, though P was the key sent for it. Output that's read steadily
  at 4 KB/s gives 37% and a loss, and at 11.5 KB/s gives 1900.

### For the owner to decide
1. **Should a double tap be forgiven when it fits the next beat too?** This is the open question in
   NOTES.md. The ticket forgives every repeat within 250 ms, and the exception costs more than the
   one early hit that the notes mention.
   - Seed 3, Sugar Rush, bar 8. Play the last two claps 110 ms late, and repeat the first after
     170 ms. That one double tap ends the streak, shows "off the beat" and hides the forecast just
     before the last choice, which is the harm that the ticket describes.
   - Seed 3, The Big Squeeze, choosing F, S, P, S, S, S, P, F, F, P. With every key on time and
     repeated after 235 ms, it's two stars and 71% in place of three and 100%. With every key 110 ms
     late and repeated after 125 ms, it's one star and 52% in place of two and 74%.
2. **Should the rule of thumb hold after a slip that leaves a way home?** The menu and "How to play"
   give it with no condition. Seed 3, Lemon Twist, T: pass in bar 1, which brings no warning. In
   bar 2 a swap sends Cy's cup to Cy, so the rule says Swap. That gives "Lost in bar 2: you chose
   Swap, and only Flip kept a way home". There was such a spot in 7 of 1,000 deals of Porch Swing,
   65 of 200 of Lemon Twist, 18 of 50 of Sugar Rush and 6 of 10 of The Big Squeeze.
3. **These are in NOTES.md, and look deliberate, but can hurt.** All were tried with seed 3.
   - A hold-up of 0.3 s over First Sip's first choice loses the round, though the F came on time.
   - In The Big Squeeze, if bar 4's choice is still open, bar 5's F played 0.33 s early is taken as
     that choice, and loses the round.
   - Best scores aren't saved, and Q, which is near A and S, quits without asking.

### What's called proved
README.md said that strays are proved to count everywhere but in the count-in, and from a pause until
the next beat. No claim says that those free spells end: a copy in which they never do, so that no
stray ever counts, still proved all 152 claims. README.md now says that this is only tested. It also
says that the rule of thumb is checked only when it's followed from the first bar.

## 2027-01-08, a second review, at f290d44

### What was tried
- The built program on a pseudo-terminal: odd and extreme `--seed` values, pipes in place of a
  terminal, other values of TERM, NO_COLOR, a hang-up, shrinking the terminal just before a choice,
  control and Alt keys, a paste, the other encoding of the arrows, and pausing as a choice's window
  closes. First Sip still gets 1900 on a 640 by 200 terminal. The slowest of 150 deals of The Big
  Squeeze took 15 ms, and its lost results keep up with a key that's held down.
- A model of NOTES.md, written afresh and not kept, against the screens of a `Session`: 500,000
  random keys, waits, hold-ups and resizes over all five songs, with practice, B, T and the speed
  keys. The cups, forecasts, timing, streaks, warnings, results and best scores always agreed.

### Bugs
Both are narrow, and both come of asking for a pause as a choice's window closes. Each starts with
`tmp/main --seed 3` on a pseudo-terminal, and First Sip's first seven beats played on time.

**1. Esc pauses about 50 ms late, so a choice that was still open is missed, and the round lost.**
- *Input:* a real round. Press Esc 150 ms after the first choice is due. Resume by Enter, and play
  every beat that's left on time, with the choices that win: Flip, Pass, Swap, Pass.
- *Right answer:* three stars and 1900, which is what Enter in place of that Esc gives. The window
  is open until 180 ms, README.md gives both keys for a pause, and NOTES.md says that pausing is
  free, even "to retake a late beat", and can't cost a star.
- *What it did:* it missed the choice, and then paused in bar 2. The results were a loss, 1710 and
  "Lost in bar 1: you missed the choice". Esc at 100 ms was in time, and at 140 and 160 ms it wasn't.

**2. In practice, a key that asks for a pause can dismiss a warning that was never drawn, and the
song plays on.**
- *Input:* T, and Esc 135 ms after the first choice is due. Or hold the program up (SIGSTOP, then
  SIGCONT) for 0.6 s from 100 ms before that choice, and press Enter as the choice is due.
- *Right answer:* the song is paused. The player asked for that while it was playing, and a losing
  choice pauses it too. README.md says that "a key can't dismiss a warning that hasn't been drawn".
  NOTES.md lets only B and Q act on it, if they're the first key to come after the window closes.
- *What it did:* it missed the choice, said "get ready" and went on with bar 2. The line "Lost in
  bar 1: you missed the choice, and only Flip kept a way home" was never sent to the terminal, though
  the badge "There's no way home" was. The hold-up did this in 4 of 4 tries. With Esc from 150 to
  175 ms, the line was up for 12 to 38 ms, and the song went on too.

### For the owner to decide
1. **Should the menu say that a swap counts even if the cup arrives upside down?** It says to swap
   if that "sends one home". README.md's "Green `\A/` is home" and the results' "Cups home" both mean
   upright too, but the rule only works if an upside-down cup counts, as its wording in README.md
   has it ("to its owner"). Seed 30, Porch Swing, T: in bar 1 Swap's row has a red `/A\` under Ada,
   and no new green cup. Read that way the menu says Flip, which gives "Lost in bar 1". Over seeds
   0 to 299, that reading loses 0, 6, 60, 93 and 195 first deals of the five songs, in order. The
   wording in README.md loses none.
2. **Should practice's warning ignore Enter and Esc for a moment?** A player who sees a choice slip
   by, and reaches for pause, resumes the song instead. In the setting of bug 2, Enter 250 ms after
   the choice dismisses a warning that has been up for 70 ms at most.
