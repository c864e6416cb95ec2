# The Cup Comes Around

This is a rhythm game for the terminal. You and five friends pass cups around a table in time with a
song, and when it ends, lemonade is poured into whatever sits before each person. You win by
slipping in flips and swaps, so that every cup is back with its owner, right side up.

## Your first round
You need a terminal of at least 80 by 24. Build the game and start it:

    stet build
    tmp/main --seed 3

A seed deals the same rounds each time. Leave it out to get new ones.

1. Press Enter to play First Sip, which has four bars of eight beats.
2. Beats slide along a lane. Press each one's key as it reaches the mark. There's no sound.
3. Every bar starts with Space, Space, Space, P, Space, Space, F.
4. The eighth beat is your choice. Press F in the first bar, P in the second, S in the third and P
   in the last.

Every cup comes home. With perfect timing, that earns three stars and 1900 points.

## How to play
| Key | What it does |
|-|-|
| Space or ↓ | clap |
| P or → | pass your cup to the right |
| F or ↑ | flip your cup |
| S or ← | swap hands, trading your cup for the one on your left |
| Enter or Esc | pause, and from there resume, retry (R) or go to the menu (M) |
| T | practice, from the menu, a pause or the results |
| Q | quit |

Each bar ends in a handoff where you choose: just pass, or flip or swap first. Only these choices
change where the cups end, and one that you miss is a pass. Meanwhile your friends repeat the tricks
in their routines, and the tempo rises with every bar.

The forecast beside the table shows how the cups will end if you only pass after your next choice.
Green `\A/` is home, yellow is at the wrong seat, and red `/A\` is upside down. Read it with this
rule of thumb: **Swap if that sends a cup to its owner, even upside down. If not, flip if your cup
would end upside down. Otherwise pass.** "Your cup" is the one that you'll be holding, whoever owns
it, and the forecast names it. This rule is only sure when followed from the first bar. Once you've
made another choice, it can lose a round that could still be won.

There are five songs. The first points to the right choice, the next two show where each choice
leads, and the last two leave that to you.

### Scoring
A key within 60 ms of its beat is perfect (100%), within 120 ms good (75%), and within 180 ms early
or late (40%). Those 180 ms on each side are the beat's window. A miss, a wrong key and a stray key
between beats each count as 0%. Your timing is the average, and earns up to 1,000 points.

Each dry lap earns 150 points, or 75 under someone else's cup. A win gets one star, two at 70%
timing, and three at 90%. The results of a lost round name the bar that lost it, and the choices
that would have kept a way home.

A double tap counts as one press. If a key hits a beat and comes again within 250 ms, the extra taps
cost nothing. A capital or an arrow for the same move is the same key. In a fast song, a repeat
that's the right key for the next beat, and is in its window, hits that beat.

## Practice
T in the menu practices a new round. T in a pause or at the results practices that same round, from
the bar that lost it, or else from the beginning. Practice starts at 70% of the tempo, shows where
all three choices lead, and never sets a best score. It pauses with a warning as soon as a choice
loses the round. Enter and Esc then do nothing until the warning has been on the screen for a
second.

| Key | In practice |
|-|-|
| B | go back to the start of the last bar played, and again for each bar before it |
| - | slow down by 10 points in a pause, as far as 50% |
| + or = | speed up by 10 points in a pause, as far as 100% |
| R | restart from the beginning, in a pause or at the results |
| Enter | at the results, play the same round for real |

## Slow machines and terminals
A hold-up is a spell of over 150 ms in which the game can't take your keys, because the machine is
busy or the terminal is stuck. If a beat's window closes in a hold-up, the song pauses with that
beat still to play. A hold-up of over a second always pauses. Either way, the keys that you typed
meanwhile are dropped.

Any other hold-up plays on, and its keys count from when it ends. So an extra key that you type in
it can settle the next beat, even a choice, ahead of the right key.

A very slow terminal may pause often. Keys that are delayed before they reach the game, as on a bad
connection, count as late. And the game can't tell that a terminal is stuck until the buffers on the
way to it are full, so until then the song plays on, and your keys are judged on time.

## What's proved
`stet prove` proves these of the game's state, going by when it reads each key. The proofs stop
where that state is drawn, and don't rule out a crash.

- No cup is ever lost or duplicated, and each one's direction follows from the flips that it has
  had.
- Two tries at a round that make the same choices end with the same cups. They win just if every cup
  is home and upright.
- Every round can be won with the right key anywhere in each beat's window, in a real try with no
  pause and no hold-up of over a second.
- The song's rules judge each beat once, by the windows above, and never call it missed before its
  window closes. They never let a stray key raise your timing, or a forgiven tap change anything.
- Pausing, resuming and changing the speed leave the cups and your timing alone, and no beat is
  missed during a hold-up.
- The forecast for a choice is how the cups really end if you make it and then only pass.
- A round is called lost just when no choices can still win it. Practice pauses at the choice that
  lost it, unless that's the last, and Enter and Esc can't end that pause for a second.
- Going back restores the cups and your timing to the start of the last bar played, and practice
  never changes a best score.
- A lap is wet just if its cup is upside down. The points and stars follow from the cups and the
  timing percentage, as given above.

## What's only tested
`stet test` covers the rest, partly by comparing the screens with a plain model of the table.

- Everything that's drawn is only tested, including that a warning is on the screen for its second.
- So is the way from the terminal to the rules: its clock and size, Ctrl-Z, Esc and the arrows, that
  a stuck terminal counts as a hold-up, and that all the keys from a hold-up that pauses are
  dropped.
- So is what the keys do on each screen, apart from hitting a beat. That includes passing wrong
  keys, strays and double taps on to the song's rules, and winning after a pause.
- So are the average that makes your timing, when strays are free, the streaks, the tempos, the best
  scores and the patterns that are dealt.

The rule of thumb isn't proved either. The game checks on every deal that it wins from the first
bar, and deals again if it doesn't.
