# Notes

## Rules that must always hold
1. No cup is ever lost or duplicated.
2. A cup's direction follows exactly from the flips that it has received.
3. Every round can be won, because it's built backward from a winning sequence of choices.
4. Any choices that get every cup home, right side up, win. No others do.
5. Only my choices change where the cups end. If I make each in its window, and keep my keys in
   order, being up to half a second off on the other beats never spoils the round.
6. A lap gets wet only under an upside-down cup, and always does there.
7. Every beat is judged once, unless I undo it in practice, and a key pressed between beats never
   improves my timing.
8. The right key within a beat's window hits it, unless another key settled it first. No beat is
   missed before its window closes.
9. Neither a pause nor a change of speed moves a cup or changes the timing that I've earned.
10. The forecast is how the pour really goes, if I make that choice and then only pass.
11. The game says that a round is lost only when no choices can still win it, and practice always
    tells me as soon as that's so. A real round says nothing of it while it plays.
12. Going back leaves no trace: the cups and the score end as if the undone beats had never been
    played.
13. Practice never sets or changes a best score.
14. A forgiven tap moves no cup, and changes no grade, timing or streak.
15. Every other stray key adds a zero to my timing and ends my streak, unless it comes during the
    count-in, after a pause until the next beat, or after the last beat.
16. A key that reaches the game exactly on its beat never misses because of a hold-up or a stuck
    terminal, unless another key settled that beat first. An extra key that's typed in a hold-up
    which plays on can do so, since it's judged when the hold-up ends.
17. Enter and Esc never dismiss a warning that I haven't had a second to read.

## Other rules
- The player is one of the six friends, so there are six people and six cups.
- The circle hands the cups on at every choice. A flip or a swap is slipped in just before that.
- A swap trades the cup that you're about to give for the one that you're about to get.
- A miss costs timing points, and a missed choice is a pass. Only the cups decide who wins.
- An F or a P that's so far off its own beat that it lands on a choice counts as that choice, and
  can lose the round. That takes a key over half a second late or, if the choice is still open, the
  next bar's first key as little as 0.2 s early.
- A key within 60 ms of its beat is perfect (100%), within 120 ms good (75%), and within 180 ms
  early or late (40%). Timing is the average over the beats, and each stray key adds a zero to it.
- The first key in a beat's window settles that beat, and a wrong one scores nothing. But a clap on
  a choice is a stray key, and the choice stays open. A forgiven tap is neither wrong nor stray.
- If a key hit the last beat played, each repeat of it up to 250 ms after the hit is forgiven.
  That's real time, at any speed, and no repeat lengthens it or stray key cuts it short. A capital
  or an arrow is the same key as the letter or Space that makes the same move.
- A repeat that lands in the next beat's window hits that beat if it's a right key for it, and the
  250 ms start again. Otherwise it's forgiven, and that beat stays open.
- A miss, a wrong key or a stray key ends the streak, and hides the forecast until the next hit.
- Esc takes 50 ms to tell from an arrow. The song waits meanwhile, and either key counts from its
  first byte, as does any other key that comes within those 50 ms.
- A pause hides the table, and the next beat comes at least two seconds after it ends.
- Pausing is free, even to think before a choice or to retake a late beat, and can't cost a star.
- A song pauses by itself at Ctrl-Z, or if the terminal is too small.
- A hold-up runs from one look at the keyboard to the next, and the game looks every 18 ms unless
  it's stopped, starved or waiting for the terminal to take a frame.
- Keys typed during a hold-up that pauses the song, or in the 250 ms after it, are dropped, except
  Q. Those typed during any other hold-up are judged as if they came at its end.
- Cups start scrambled, wherever building the round backward left them.
- In the first three songs, only two, three and four of the friends have a trick in their routines.
- Any song can be played at once. Best scores rank by stars and then by points, and aren't saved.
- A round is lost at the first choice after which no choices can bring every cup home upright. Its
  results name that bar, the choice or the miss, and every choice that would have kept a way home.

## Practice
- T in the menu deals just as Enter does, so the next T or Enter gets the next round.
- T at any pause or results, even in practice, practices that round: from the bar that lost it, as
  if I had gone back there, or else from the beginning. A real try that's left this way is given up.
- The speed starts at 70%, and is kept until I quit. It changes only in a pause, by 10 points, from
  50% to 100%. The windows stay the same in real time. The bpm shown is the one that's played.
- Every song's forecast shows all three choices. Only the first song points to one, and a slip still
  hides the forecast.
- B goes back to the start of the bar that holds the last beat played, and plays on as after a
  pause. It works in the quiet before the pour, but not in the pour. With no beat played, it doesn't
  even end a pause.
- A losing choice pauses the song once, before any later beat is judged, unless it's the last one.
  The screen says that there's no way home until that choice is undone.
- A warning's second counts from the first frame after the terminal has taken it. That's 18 ms
  later, or up to 120 ms if an Esc comes at that very moment. It stops while the terminal is too
  small or the game is suspended. If it ends in a hold-up, Enter and Esc are dropped until 250 ms
  after that, since they may have been typed too soon.
- If a key is the first thing to come after a losing choice's window closes, it was meant for the
  song, so only B and Q act on the warning.
- At the results, Enter plays the same round for real. There or in a pause, R restarts practice.
