# Notes

## Rules that must always hold
1. No cup is ever lost or duplicated.
2. A cup's direction follows exactly from the flips that it has received.
3. Every round can be won, because it's built backward from a winning sequence of choices.
4. Any choices that get every cup home, right side up, win. No others do.
5. Only my choices change where the cups end. If I make each in its window, and keep my keys in
   order, being up to half a second off on the other beats never spoils the round.
6. A lap gets wet only under an upside-down cup, and always does there.
7. Every beat is judged once, unless I undo it in practice.
8. The right key within a beat's window hits it, unless another key settled it first. No beat is
   missed before its window closes.
9. Neither a pause nor a change of speed moves a cup, changes the timing that I've earned or costs a
   star, even if I pause to think before a choice or to retake a late beat.
10. The forecast is how the pour really goes, if I make that choice and then only pass.
11. The game says that a round is lost only when no choices can still win it, and practice always
    tells me as soon as that's so. A real round says nothing of it while it plays.
12. Going back leaves no trace: the cups and the score end as if the undone beats had never been
    played.
13. Practice never sets or changes a best score.
14. A forgiven tap moves no cup, settles no beat, and changes no grade, timing or streak. That's any
    repeat of the key that hit the last beat played, up to 250 ms after the hit, unless it hits the
    next beat. Each hit starts the 250 ms, and no repeat lengthens them or stray cuts them short.
15. A stray is any other clap, flip, pass or swap between beats, or a clap on a choice, which stays
    open. It never improves my timing. It adds a zero to it and ends my streak, unless it comes
    during the count-in, after a pause until the next beat, or after the last beat.
16. A key that reaches the game exactly on its beat never misses because of a hold-up or a stuck
    terminal, unless another key settled that beat first. An extra key that's typed in a hold-up
    which plays on can do so, since it's judged when the hold-up ends.
17. Enter and Esc never dismiss a warning that I haven't had a second to read.

## Other rules

### The table
- The player is one of the six friends, so there are six people and six cups.
- A swap trades the cup that I'm about to give for the one that I'm about to get.
- Cups start scrambled, wherever building the round backward left them.
- In the first three songs, only two, three and four of the friends have a trick in their routines.
- Any song can be played at once. Best scores rank by stars and then by points, and aren't saved.
- A round is lost at the first choice after which no choices can bring every cup home upright. Its
  results say what I chose there, or that I missed it.

### Keys and beats
- The first key in a beat's window settles it, right or wrong, unless rule 14 or 15 covers that key.
- So an F or a P that's far enough off its own beat counts as a choice, and can lose the round. That
  takes a key over half a second late or, if the choice is still open, the next bar's first key as
  little as 0.2 s early.
- A miss, a wrong key or a stray that counts ends the streak, and hides the forecast until the next
  hit.
- Esc takes 50 ms to tell from an arrow. The song waits meanwhile, and either key counts from its
  first byte, as does any other key that comes within those 50 ms.

### Pauses and hold-ups
- A pause hides the table, and the next beat comes at least two seconds after it ends.
- A song pauses by itself at Ctrl-Z, or if the terminal is too small.
- A hold-up runs from one look at the keyboard to the next, and the game looks every 18 ms unless
  it's stopped, starved or waiting for the terminal to take a frame.
- Keys are dropped for 250 ms after a hold-up that pauses the song, or one of over a second in the
  pour. Q is never dropped.

### Practice
- T in the menu takes the deal that Enter would have, so the next T or Enter gets the next round.
- T at a lost round starts as if I had gone back to the bar that lost it. It works in practice too,
  and a real try that's left this way is given up.
- The speed is kept until I quit, and the bpm shown is the one that's played. Windows and the 250 ms
  of a double tap are in real time, at any speed.
- B plays on as after a pause. It works in the quiet before the pour, but not in the pour. With no
  beat played, it doesn't even end a pause.
- A losing choice pauses the song once, before any later beat is judged, unless it's the last one.
  The screen says that there's no way home until that choice is undone.
- A warning's second counts from the first frame after the terminal has taken it. That's 18 ms
  later, or up to 120 ms if an Esc comes at that very moment. It stops while the terminal is too
  small or the game is suspended. If it ends in a hold-up, Enter and Esc are dropped until 250 ms
  after that, since they may have been typed too soon.
- If a key is the first thing to come after a losing choice's window closes, it was meant for the
  song, so only B and Q act on the warning.
