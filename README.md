# One More Polishing Session

This is a game for the terminal, about finishing a homemade telescope mirror. Yours is nearly right,
and the star party is three evenings away. After each test you choose a polishing stroke, let the
mirror cool, or declare it finished. Glass only comes off, and a warm mirror gives misleading
readings. At the end you see the mirror's true shape, its score out of 100, and its view of Saturn.

```text
 One More Polishing Session  mirror 1             Evening 1 of 3, 10 turns left

 WARM TEST      24 ┤                                          ⣀⠤⠒⠚⢹⣿⣿⡏⠓⠒⠤⣀
 misleading        │                                       ⢀⣴⣾⣿   ⢸⣿⣿⡇   ⣿⣷⣦⡀
                16 ┤                    ▄▄▄▄▄             ⢠⢾⣿⣿⣿⣤⣤⡄ ⣿⣿ ⢠⣤⣤⣿⣿⣿⡷⡄
                   │     ▆▆▆▆▆▄▄▄▄▄▄▄▄▄▄█████            ⢠⠃⢸⣿⡿⠋⢹⡿ ⢀⣿⣿⡀ ⢿⡏⠙⢿⣿⡇⠘⡄
                 8 ┤▄▄▄▄▄█████████████████████████       ⡞ ⢸⡟⢀ ⣾⡇ ⠈⢻⡟⠁ ⢸⣷ ⡀⢻⡇ ⢳
                   │██████████████████████████████       ⡇ ⢸⡇⢸ ⣿⡁ ⠆⢸⡇⠰ ⢈⣿ ⡇⢸⡇ ⢸
                 0 ┤███████████████████████████████████  ⢧ ⢸⣧⠈ ⢿⡇ ⢀⣼⣧⡀ ⢸⡿ ⠁⣼⡇ ⡼
                   └ center ───────────────────── edge   ⠘⡄⢸⣿⣷⣄⣸⣷ ⠈⣿⣿⠁ ⣾⣇⣠⣾⣿⡇⢠⠃
 Reading              6   11   10   10   14    8    0     ⠘⢾⣿⣿⣿⠛⠛⠃ ⣿⣿ ⠘⠛⠛⣿⣿⣿⡷⠃
 Heat                 ~    ~    ~    ~    ~    ~    ~      ⠈⠻⢿⣿   ⢸⣿⣿⡇   ⣿⡿⠟⠁
 Last cold test       8   12    9   10   16    9    0         ⠉⠒⠤⢤⣸⣿⣿⣇⡤⠤⠒⠉
                                                         Straight means perfect
 1 Center rub        -4   -2    ·    ·    ·    ·    ·
 2 Tight circles     -1   -4   -2    ·    ·    ·    ·
 3 Wide circles       ·    ·   -2   -4   -1    ·    ·    Tonight's notes
 4 Chordal stroke     ·    ·    ·   -1   -4   -2    ·     7 pm  Center rub
 5 Rim pass           ·    ·    ·    ·    ·   -2   -4     8 pm  Chordal stroke
 6 Long W            -5   -4   -4   -3   -2   -1    ·     9 pm  your move
 7 Short stroke      -2   -2   -3   -3   -3   -3    ·    10 pm

 Warm rings read high beside cooler ones. A stroke now may cut light or deep.
 c let it cool  p plan  f finish  ? how to play  q quit
```

## Running it
You need Stet to build the game. To play it, you need a terminal of at least 80 by 24, with a font
that has block and Braille characters.

    stet build
    tmp/main              # a random mirror
    tmp/main --mirror 1   # the same mirror, and the same luck, every time

## Playing
You start in the workshop, which is the screen above. Its chart shows how far each of seven rings
stands above the ideal curve, counting from the lowest. You have three evenings of four turns to get
them level.

A stroke on a cold mirror takes off exactly what its row shows. It also warms the glass. A warm ring
swells, so it reads high beside the cooler ones. Readings count from the lowest ring, so if that one
swells, the other figures can be too low.

A stroke on a warm mirror is a gamble, since it may cut deep and take off half more, or cut light
and take off half less. A rest to let it cool takes a turn, but the nights are free: each evening
starts with a cold test, whatever you did last. If you always wait you'll run out of turns, and if you
believe a warm test you'll dig a hole.

| Key | What it does |
|-|-|
| 1 to 7 | Polish with that stroke, which takes a turn |
| c | Let the mirror cool, which takes a turn |
| p | Open the plan |
| Enter | Play the move that's penciled for this turn |
| f, then y | Declare it finished |
| ? | Show how to play |
| n, r | After the star party, play the next mirror or retry this one |
| q | Quit. Nothing is saved |
| Ctrl-C | Quit without being asked |

If the game is unfinished, and has a turn played or a move penciled, q asks first. Then y quits, and n
or Escape goes back to the workshop or the plan. While the terminal is too small, q doesn't ask.

## A short game
Run `tmp/main --mirror 1`. The first test reads 8 12 9 10 16 9 0. Then press these keys, one at a time.

| Keys | What you do | The screen then shows |
|-|-|-|
| `1 4` | Rub the center, and gamble on a stroke at the tallest ring. | `WARM TEST` |
| `c 2` | Let it cool, and end the evening with tight circles. | `Reading 3 6 7 9 12 7 0` |
| `4 c 3 c` | Make two more strokes, with a rest after each. | `Reading 3 6 5 4 7 5 0` |
| `2 4 7` | Hurry through three strokes on the last evening. | `1 turn left` |
| `f y` | Declare it finished. | `Score 98 of 100` |

Only the edge is out, by one unit. Press r to try for 100, or q to quit.

## Planning on paper
The plan does the sums, and leaves you the choices. It costs nothing, and knows only what you've been
shown.

```text
 One More Polishing Session  mirror 1              Evening 2 of 3, 6 turns left

 ON PAPER       12 ┤                                    Evening 1
 not a test        │                                     7 pm  Center rub
                 8 ┤                                     8 pm  Chordal stroke
                   │                                     9 pm  Let it cool
                 4 ┤                    █████           10 pm  Tight circles
                   │               ▄▄▄▄▄██████████
                 0 ┤███████████████████████████████████ Evening 2
                   └ center ───────────────────── edge   7 pm  Tight circles
 Would leave          0    0    0    1    4    2    0    8 pm  Chordal stroke *
 By my count          2    2    5    8    8    5    0    9 pm (Wide circles)  *
 Peak to valley 4, or 2 to 7 as the gambles fall        10 pm (Let it cool)

 1 Center rub        -4   -2    ·    ·    ·    ·    ·   Evening 3
 2 Tight circles     -1   -4   -2    ·    ·    ·    ·    7 pm (Short stroke)
 3 Wide circles       ·    ·   -2   -4   -1    ·    ·    8 pm  free
 4 Chordal stroke     ·    ·    ·   -1   -4   -2    ·    9 pm  free
 5 Rim pass           ·    ·    ·    ·    ·   -2   -4   10 pm  free
 6 Long W            -5   -4   -4   -3   -2   -1    ·
 7 Short stroke      -2   -2   -3   -3   -3   -3    ·   (penciled)  * a gamble

 Pencil in a stroke with 1 to 7. Nothing on paper touches the mirror.
 c pencil a rest  backspace rub out  x rub out all  escape back  p back  q quit
```

| Key | What it does on paper |
|-|-|
| 1 to 7, c | Pencil that move into the first free turn |
| Backspace, x | Rub out the last penciled move, or all of them |
| Escape, p | Go back to the workshop |

"By my count" is the last cold test, less the listed wear of each stroke that you've played since.
"Would leave" takes off the penciled strokes too, and it's the row that the chart draws. Both count
from the lowest ring. The peak to valley is the largest figure of "Would leave", so it's how far the
highest ring would stand above the lowest. A perfect mirror's is 0.

Penciled moves are in parentheses. A stroke that's penciled, or played since the last cold test, is
marked * as a gamble if the mirror could be warm at its turn. One rest isn't always enough, since a
deep cut can outlast it. If any stroke is marked, the peak to valley also has its least and greatest
value, over every way that the moves since the last cold test could go. Along each way, a stroke may
cut light or deep only if the mirror is warm for it.

Back in the workshop, tonight's notes show this evening's penciled moves, and Enter plays the next.
Whatever you play uses up that turn's penciled move, and the others stay at their hours.

## Finishing
Finishing can't be taken back, so f asks first, and backing out costs nothing. The dialog says what
you'd be settling for:

    Peak to valley 16, with 10 turns left.
    2 penciled moves won't be played.

The figure is the mirror's own, so penciled moves don't count toward it. While the mirror is warm it
says "unknown", since only a cold test reads true. The second line shows if anything is penciled, for
any evening.

The star party gives the true peak to valley above the score, and what it was at the start. Those are
the largest figures of "True height" and of "At the start".

## Alt keys and slow links
A key that's pressed with Alt does nothing, so long as its bytes arrive together. A terminal sends it
as Escape and then that key, and keys such as Delete begin with Escape too. So after an Escape, the
game waits 50 ms for more. If a slow link splits a key by longer than that, it can look like Escape
and then others, which can close the plan or a dialog, and play a turn. For Alt with Escape, or with a
key such as Delete, any split can do that. And a key that follows Escape within 50 ms may be taken for
one with Alt, so that neither does anything.

## What's proved
`stet prove --thorough` proves these of the game's moves and numbers, for every game. NOTES.md has the
exact rules for cuts, heat and the score.

- **Glass only comes off.** A stroke on a cold mirror takes off exactly its listed wear, and one on a
  warm mirror takes off that, or half more, or half less. Cooling and finishing leave the shape alone.
- **Only heat misleads.** Heat builds up and fades as NOTES.md says, and each evening starts cold. A
  test has the true shape if the mirror is cold, and never if it's warm. Beside a ring with a weaker
  heat mark, one with a stronger mark reads higher than it truly stands.
- **The score measures shape alone.** It's worked out from the true shape, by the formula in NOTES.md.
  Lowering every ring equally doesn't change it, and only a level mirror scores 100.
- **Eight steady strokes can make any new mirror perfect.** That doesn't promise a score of 100, since
  there isn't time to make all eight on a cold mirror.
- **You get twelve turns,** unless you finish sooner. After the end, no move changes the game.
- **Planning and asking are free.** No key that the game reads on paper changes the mirror, its heat,
  your turns or your luck. Nor do q and the quitting dialog's own keys, which also leave the plan alone.
  The same goes for the finishing dialog's own keys, unless they end the game.
- **The paper keeps its word.** If you play the penciled moves, the true peak to valley is within the
  plan's range. If no stroke was marked, the true shape is "Would leave". Starting from the last cold
  test, some way that the moves could go gives each end of the range, though your own luck needn't.
- **The finishing dialog's peak to valley is the true one,** and there is one just when the mirror is
  cold.
- **You're shown no more than you could know.** The final profile and score are given out only at the
  end. The workshop and the finishing dialog's figures depend only on your moves, the readings, the
  heat marks and the last cold test. The plan depends only on your moves and the last cold test.
- **Making a move and taking a test never crash.**

## What's only tested
`stet test --thorough --scripts` tries these on chosen and generated games.

- Each key does what this guide says, a dialog holds back the other keys, and a key with Alt does
  nothing. The exit codes are those in NOTES.md.
- The screens show the game's own figures, marks and advice, and the pictures match the figures. The
  finishing dialog agrees with the star party, and everything fits in 80 by 24.
- The heading, the list of keys and the rest of the dialogs give nothing away. No wording promises
  more than is proved about which way a warm test errs.
- A stroke is marked as a gamble only if the mirror really could be warm, and the game itself, with
  some luck, reaches each end of the range.
- A warm stroke's three outcomes are equally likely, and careful play scores better.
- Dealing finds a mirror, and dealing, scoring, planning and drawing don't crash.
- The two screens and the short game above are the game's own.

That a new mirror scores 30 or less is checked each time that one is dealt.

It's neither proved nor tested that a score of 100 is usually within reach. A search of the first
100,000 mirrors found that it is on all but about one in 130, where the best is 98.
