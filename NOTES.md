# Notes

## Open questions
- **Does a flip or a swap replace the handoff?** The spec offers "a choice between" three moves, but
  also speaks of "slipping in" flips and swaps. Here the circle hands the cups on at every choice,
  and the player passes plainly, or slips in a flip or a swap first. If a choice could hold up the
  circle, it would change where all six cups end, and nobody could work that out in time.
- **What is "swapping hands"?** Here, the cup that you're about to give trades places with the one
  that you're about to get from your left.
- **Does a missed beat lose the round?** The player "must hit every beat", but any sequence that
  gets the cups home wins. Here a miss costs timing points, and only the cups decide who wins.
- **Whose is an F or a P that's so far off its own beat that it lands on a choice?** It can't be told
  from choosing, so it counts as that choice, and can lose the round. That takes a key over half a
  second late, as with First Sip's flip. Or, if the choice is still open, it takes the next bar's
  first key, as little as 0.2 s early. More room around each choice would help, but break the rhythm.
- **Should a shorter freeze, or a frozen terminal, pause the song?** Here, no. A hold-up of under a
  second can cost a beat, even a choice. And if only the terminal is stuck, as on a bad connection,
  the song plays on unseen. A lower limit would interrupt slow machines more often, and noticing a
  stuck terminal would mean asking it for replies.
- **Should pausing cost anything?** Here it's free, so a player can pause to think before a choice, or
  to retake a beat that they're late for, and still get three stars.
- **Is the player one of the six friends?** Here, yes: there are six people and six cups.

## Rules that must always hold
1. No cup is ever lost or duplicated.
2. A cup's direction follows exactly from the flips that it has received.
3. Every round can be won, because it's built backward from a winning sequence of choices.
4. Any choices that get every cup home, right side up, win. No others do.
5. Only my choices change where the cups end. If I make each in its window, and keep my keys in
   order, being up to half a second off on the other beats never spoils the round.
6. A lap gets wet only under an upside-down cup, and always does there.
7. Every beat is judged once, and a key pressed between beats never improves my timing.
8. The right key within a beat's window hits it, unless another key settled it first. No beat is
   missed before its window closes.
9. A pause never moves a cup or changes the timing that I've earned.
10. The forecast is how the pour really goes, if I make that choice and then only pass.

## Other rules
- A key within 60 ms of its beat is perfect (100%), within 120 ms good (75%), and within 180 ms
  early or late (40%). Timing is the average over the beats, and each stray key adds a zero to it.
- The first key in a beat's window settles that beat, and a wrong one scores nothing. But a clap on
  a choice is a stray key, and the choice stays open.
- Stray keys are free during the count-in, after a pause until the next beat, and after the last beat.
- A miss, a wrong key or a stray key ends the streak, and hides the forecast until the next hit.
- A pause hides the table, and the next beat comes at least two seconds after it ends.
- A song pauses by itself at Ctrl-Z, if the terminal is too small, or if the program is held up for
  over a second. Keys typed during such a hold-up, or in the 250 ms after it, are dropped, except Q.
- Cups start scrambled, wherever building the round backward left them.
- In the first three songs, only two, three and four of the friends have a trick in their routines.
- Any song can be played at once. Best scores rank by stars and then by points, and aren't saved.
