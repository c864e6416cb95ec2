# The Cup Comes Around

A rhythm game for the terminal. You and five friends pass cups around a table. Hit every beat, and
slip in flips and swaps so that each cup is home, right side up, when the lemonade is poured.

    stet build
    tmp/main             # needs a terminal of at least 80 by 24
    tmp/main --seed 3    # deals the same rounds each time

## How to play
Beats slide along a lane. Press each one's key as it reaches the mark. There's no sound.

| Key | Move |
|-|-|
| Space or ↓ | clap |
| P or → | pass your cup to the right |
| F or ↑ | flip your cup |
| S or ← | swap hands, trading your cup for the one on your left |
| Enter or Esc | pause, and from there retry or go to the menu |
| T | practice, from the menu, a pause or the results |
| Q | quit |

A double tap counts as one press. If a key hits a beat and comes again within 250 ms of that hit, at
any speed, the extra taps cost nothing, and the first one's grade and choice stand. A capital or an
arrow for the same move is the same key. Repeating a wrong or stray key isn't forgiven. In a fast
song, a repeat that's the right key for the next beat, and is within 180 ms of it, hits that beat.

Each bar ends in a handoff where you choose: just pass, or flip or swap first. Meanwhile your
friends repeat the tricks in their routines, and the tempo rises with every bar.

The forecast beside the table shows how the cups will end if you only pass after your next choice.
Green `\A/` is home, yellow is at the wrong seat, and red `/A\` is upside down. **Swap if that
sends a cup to its owner, even upside down. If not, flip if your cup would end upside down.
Otherwise pass.** "Your cup" is the one that you'll be holding, whoever owns it, and the forecast
names it. This rule is only sure when followed from the first bar. Once you've made another choice,
it can lose a round that could still be won.

There are five songs. The first points to the right choice, the next two show where each choice
leads, and the last two leave that to you. Timing earns up to 1,000 points. Each dry lap earns 150,
or 75 under someone else's cup. A win gets one star, two at 70% timing, and three at 90%.
The results of a lost round name the bar that lost it, and the choices that would have kept a way
home.

## Slow machines and terminals
If the game can't take your keys for over 150 ms, because it's held up or its terminal is stuck, and
a beat's window closes in that time, the song pauses with that beat still to play. A hold-up of over
a second always pauses. Either way, the keys that you typed meanwhile are dropped. Any other hold-up
plays on, and its keys count from when it ends. So an extra key that you type in it can settle the
next beat, even a choice, ahead of the right key.

So a very slow terminal may pause often. Keys that are delayed before they reach the game, as on a
bad connection, count as late. And the game can't tell that a terminal is stuck until the buffers on
the way to it are full, so until then the song plays on, and your keys are judged on time.

## Practice
T in the menu practices a new round. T in a pause or at the results practices that same round, from
the bar that lost it, or else from the beginning. Practice runs at 70% of the tempo, shows where all
three choices lead, and pauses as soon as a choice loses the round. It never sets a best score.
At that pause, Enter and Esc do nothing until the warning has been on the screen for a second.

| Key | In practice |
|-|-|
| B | go back to the start of the last bar played, and again for each bar before it |
| - | slow down by 10 points in a pause, as far as 50% |
| + or = | speed up by 10 points in a pause, as far as 100% |
| R | restart from the beginning, in a pause or at the results |
| Enter | at the results, play the same round for real |

## What's proved
The proofs are about the game's state, and stop where it's drawn. They don't rule out a panic.

**The cups**
- No cup is ever lost or duplicated.
- After any moves, a cup faces the way that it started just if it has had an even number of flips.
- A beat that isn't a choice moves the cups the same way whatever is pressed, and whenever. A choice
  is a flip or a swap just if that was the action that played it, and a missed one is a pass.
- Two tries at a round that make the same choices end with the same cups.

**Winning**
- Every round can be won with Space, F, P and S, wherever each key falls within 180 ms of its beat,
  and however the frames fall, up to a second apart. This is for a real round with no pause, and
  goes by when the game reads each key, which can be late if the program or the terminal is stuck.
- A finished round is a win just if its moves bring every cup home upright, whichever choices
  were made.

**Beats and pauses**

These are proved of the song's rules. That the game hands those rules each wrong key, stray key and
double tap, and the time of a missed beat, is only tested.
- A beat's window runs from 180 ms before it to 180 ms after. No two windows meet, at any speed.
- A clap, flip, pass or swap plays the next beat just if it's in that beat's window. There are two
  exceptions: a clap leaves a choice open, and a forgiven tap plays nothing.
- The right key in the window always hits: it's perfect within 60 ms, good within 120 ms, and
  otherwise early or late. A beat is missed when its window has closed, and no sooner.
- Each beat that's played is judged once, and its grade never changes, unless practice undoes it.
- Until the song is paused or goes back, a tap is forgiven just if it repeats the key that hit the
  last beat played, comes at most 250 ms after that hit, and doesn't hit the next beat. A forgiven
  tap changes nothing at all, and no stray key changes when those 250 ms end.
- A key between beats moves no cup, judges no beat and never raises the timing or a streak.
- Unless it's forgiven, such a key counts as one stray and ends the streak. But it's free after the
  last beat, and while the lane says "get ready". It's only tested that "get ready" lasts just from
  the start, a pause or going back until the next beat.
- Pausing and resuming leave the cups, the grades and the streaks alone. So do waiting in a pause,
  changing the speed, any other key there but R, T, M and practice's B, and being held up for over
  150 ms. The next beat comes at least two seconds after a pause ends.
- A hold-up pauses the song if it's over a second, or if it's over 150 ms and a window closes in it.
  No other hold-up pauses a real round. If the first thing that the game gets after such a pause is
  a key, that key leaves the song paused.
- If a hold-up lasts over the moment of the next beat, and the first thing that the game then gets
  is the right key, it hits, or the song is paused with that beat still to play.

**The forecast**
- At any point, on the winning path or off it, the forecast for Pass, Flip or Swap is how the cups
  really end if you make that choice next and then only pass. The cups that it expects at that
  choice are the ones that arrive.
- If passing from here on would win, the first song's advice is never to flip or swap.

**Losing and practice**
- A round is called lost just when no choices can still win it. The beat that's named is the first
  choice after which that was so. What's given as chosen or missed there is right, and the choices
  offered are all those that kept a way home.
- Practice knows of a loss from the choice that brings it until that choice is undone. Whether the
  choice is made or missed, the song pauses with no later beat played, unless it was the last. No
  other beat pauses a song, and none does in a real round.
- A warning that pauses the song starts with a whole second to be read. That second runs down no
  faster than the game's clock, and not until the game takes the warning to be drawn. Enter and Esc
  do nothing while any of it is left. That the warning really is on the screen then is only tested.
- Going back reaches the start of the bar that holds the last beat played, with the cups, grades,
  stray keys and streaks as they were just after the beat before it. The next beat is at least two
  seconds away. It does nothing in a real round, or with no beat played.
- Practice of a lost round starts at the bar that lost it, restored in the same way, and practice of
  any other starts from the beginning.
- No key or frame in practice sets or changes a best score, and a real round that's started from
  practice has no beat played.

**The score**
- A lap is wet just if the cup before it is upside down.
- The counts of dry laps and cups home, and their points, follow from the cups as given above.
  The timing is from 0 to 100%, and earns ten points for each percent.
- A loss gets no star, and a win gets one, two from 70% timing and three from 90%.

## What's checked as the game runs
On every deal, it's checked that the round has as many beats as its song, and that the rule in bold
under "How to play" wins if you follow it from the first bar.

## What's only tested
- All that's drawn. The tests read the lane's cue for every beat of every song. They compare the
  forecast's cups, colors and hints, who gets wet and the results with a plain model of the table,
  for losing choices as well as winning ones.
- That the terminal's keys, clock and size reach the game, the arrows and capitals, the keys that
  pause, retry and work the menu, and winning after a pause.
- That Esc counts from when it's pressed, as Enter does, and that an arrow can come in two pieces.
- That T, B, R, Enter and the speed keys do their jobs in practice, on just the screens that they
  should, and that Enter and Esc work again once a warning's second is over.
- That the key which finds a losing choice missed can't dismiss the warning, unless it's B or Q.
- The speed's steps, its effect on the tempo, and that it's remembered.
- The words of the warning and of a lost round's results, and the number of the bar that they name.
- That a double tap has the same 250 ms at any speed, and never makes a choice in these five songs.
- That Ctrl-Z pauses, that a stuck or slow terminal counts as a hold-up, and that all the keys that
  pile up in a hold-up are dropped if it pauses the song.
- That the winning choices still win when the other keys are in order, but up to half a second off.
- How grades and stray keys average into the timing, how a streak grows, the exact tempos and the
  best scores.
- That dealing follows the song's pattern and soon finds a round that passes its check, and that
  just passing never wins one.
