# The Cup Comes Around

A rhythm game for the terminal. You and five friends pass cups around a table. Hit every beat, and
slip in flips and swaps so that each cup is home, right side up, when the lemonade is poured.

    stet build
    tmp/main             # needs a terminal of at least 80 by 24
    tmp/main --seed 3    # deals the same rounds each time

## How to play
Beats slide along a lane. Press each one's key as it reaches the mark. There's no sound.

| Key | Move |
|-|-|
| Space or ↓ | clap |
| P or → | pass your cup to the right |
| F or ↑ | flip your cup |
| S or ← | swap hands, trading your cup for the one on your left |
| Enter or Esc | pause, and from there retry or go to the menu |
| Q | quit |

Each bar ends in a handoff where you choose: just pass, or flip or swap first. Meanwhile your
friends repeat the tricks in their routines, and the tempo rises with every bar.

The forecast beside the table shows how the cups will end if you only pass after your next choice.
Green `\A/` is home, yellow is at the wrong seat, and red `/A\` is upside down. **Swap if that
sends a cup to its owner. If not, flip if your cup would end upside down. Otherwise pass.**

There are five songs. The first points to the right choice, the next two show where each choice
leads, and the last two leave that to you. Timing earns up to 1,000 points. Each dry lap earns 150,
or 75 under someone else's cup. A win gets one star, two at 70% timing, and three at 90%.

## What's proved
- No cup is ever lost or duplicated.
- After any moves, a cup faces the way that it started just if it has had an even number of flips.
- Every round has a sequence of choices that wins it.
- A finished round is a win just if its moves bring every cup home upright, whichever choices
  were made.
- A beat that isn't a choice moves the cups the same way whatever is pressed, and whenever. A choice
  is a flip or a swap just if that was the action that played it, and a missed one is a pass.
- A lap is wet just if the cup before it is upside down.
- Each beat that's played is judged once, and counting a stray key never raises the timing.

## What's only tested
The timing windows, the tempo, points and stars, the forecast, pausing, the keys and all that's
drawn. It's checked on every deal that the rule of thumb above leads to the winning choices. That
dealing soon finds such a round, and that just passing never wins one, are only tested.
