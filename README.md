# One More Polishing Session

Your homemade telescope mirror is nearly right, and the star party is three evenings away. After
each test you choose a polishing stroke, let the mirror cool, or declare it finished. Glass only
comes off, and a warm mirror gives misleading readings.

```text
 One More Polishing Session  mirror 1             Evening 1 of 3, 10 turns left

 WARM TEST      24 ┤                                          ⣀⠤⠒⠚⢹⣿⣿⡏⠓⠒⠤⣀
 misleading        │                                       ⢀⣴⣾⣿   ⢸⣿⣿⡇   ⣿⣷⣦⡀
                16 ┤                    ▄▄▄▄▄             ⢠⢾⣿⣿⣿⣤⣤⡄ ⣿⣿ ⢠⣤⣤⣿⣿⣿⡷⡄
                   │     ▆▆▆▆▆▄▄▄▄▄▄▄▄▄▄█████            ⢠⠃⢸⣿⡿⠋⢹⡿ ⢀⣿⣿⡀ ⢿⡏⠙⢿⣿⡇⠘⡄
                 8 ┤▄▄▄▄▄█████████████████████████       ⡞ ⢸⡟⢀ ⣾⡇ ⠈⢻⡟⠁ ⢸⣷ ⡀⢻⡇ ⢳
                   │██████████████████████████████       ⡇ ⢸⡇⢸ ⣿⡁ ⠆⢸⡇⠰ ⢈⣿ ⡇⢸⡇ ⢸
                 0 ┤███████████████████████████████████  ⢧ ⢸⣧⠈ ⢿⡇ ⢀⣼⣧⡀ ⢸⡿ ⠁⣼⡇ ⡼
                   └ center ───────────────────── edge   ⠘⡄⢸⣿⣷⣄⣸⣷ ⠈⣿⣿⠁ ⣾⣇⣠⣾⣿⡇⢠⠃
 Reading              6   11   10   10   14    8    0     ⠘⢾⣿⣿⣿⠛⠛⠃ ⣿⣿ ⠘⠛⠛⣿⣿⣿⡷⠃
 Heat                 ~    ~    ~    ~    ~    ~    ~      ⠈⠻⢿⣿   ⢸⣿⣿⡇   ⣿⡿⠟⠁
 Last cold test       8   12    9   10   16    9    0         ⠉⠒⠤⢤⣸⣿⣿⣇⡤⠤⠒⠉
                                                         Straight means perfect
 1 Center rub        -4   -2    ·    ·    ·    ·    ·
 2 Tight circles     -1   -4   -2    ·    ·    ·    ·
 3 Wide circles       ·    ·   -2   -4   -1    ·    ·    Tonight's notes
 4 Chordal stroke     ·    ·    ·   -1   -4   -2    ·     7 pm  Center rub
 5 Rim pass           ·    ·    ·    ·    ·   -2   -4     8 pm  Chordal stroke
 6 Long W            -5   -4   -4   -3   -2   -1    ·     9 pm  your move
 7 Short stroke      -2   -2   -3   -3   -3   -3    ·    10 pm

 Warm rings read high beside cooler ones. A stroke now may cut light or deep.
 c let it cool  p plan  f finish  ? how to play  q quit
```

## Running it
It needs a terminal of at least 80 by 24, with a font that has block and Braille characters.

    stet build
    tmp/main              # a random mirror
    tmp/main --mirror 1   # the same mirror, and the same luck, every time

| Key | What it does |
|-|-|
| 1 to 7 | Polish with that stroke, which takes a turn |
| c | Let the mirror cool, which takes a turn |
| p | Open the plan |
| Enter | Play the move that's penciled for this turn |
| f, then y | Declare it finished |
| ? | Show how to play |
| n, r | After the star party, play the next mirror or retry this one |
| q | Quit. Nothing is saved |
| Ctrl-C | Quit without being asked |

If the game is unfinished, and has a turn played or a move penciled, q asks first. Then y quits, and n
or Escape goes back to the workshop or the plan. While the terminal is too small, q doesn't ask.

A key that's pressed with Alt does nothing, so long as its bytes arrive together. A terminal sends it
as Escape and then that key, and keys such as Delete begin with Escape too. So after an Escape, the
game waits 50 ms for more. If a slow link splits a key by longer than that, it can look like Escape
and then others, which can close the plan or a dialog, and play a turn. For Alt with Escape, or with a
key such as Delete, any split can do that. And a key that follows Escape within 50 ms may be taken for
one with Alt, so that neither does anything.

## Playing
The chart shows how far each of seven rings stands above the ideal curve, counting from the lowest.
Get them level. You have three evenings of four turns.

A stroke on a cold mirror takes off exactly what its row shows. It also warms the glass. A warm ring
swells, so it reads high beside the cooler ones. Readings count from the lowest ring, so if that one
swells, the other figures can be too low.

A stroke on a warm mirror is a gamble, since it may take off half more or half less. Cooling takes a
turn, but the nights are free: each evening starts with a cold test, whatever you did last. If you
always wait you'll run out of turns, and if you believe a warm test you'll dig a hole.

## Planning on paper
The plan does the sums, and leaves you the choices. It costs nothing, and knows only what you've been
shown.

```text
 One More Polishing Session  mirror 1              Evening 2 of 3, 6 turns left

 ON PAPER       12 ┤                                    Evening 1
 not a test        │                                     7 pm  Center rub
                 8 ┤                                     8 pm  Chordal stroke
                   │                                     9 pm  Let it cool
                 4 ┤                    █████           10 pm  Tight circles
                   │               ▄▄▄▄▄██████████
                 0 ┤███████████████████████████████████ Evening 2
                   └ center ───────────────────── edge   7 pm  Tight circles
 Would leave          0    0    0    1    4    2    0    8 pm  Chordal stroke *
 By my count          2    2    5    8    8    5    0    9 pm (Wide circles)  *
 Peak to valley 4, or 2 to 7 as the gambles fall        10 pm (Let it cool)

 1 Center rub        -4   -2    ·    ·    ·    ·    ·   Evening 3
 2 Tight circles     -1   -4   -2    ·    ·    ·    ·    7 pm (Short stroke)
 3 Wide circles       ·    ·   -2   -4   -1    ·    ·    8 pm  free
 4 Chordal stroke     ·    ·    ·   -1   -4   -2    ·    9 pm  free
 5 Rim pass           ·    ·    ·    ·    ·   -2   -4   10 pm  free
 6 Long W            -5   -4   -4   -3   -2   -1    ·
 7 Short stroke      -2   -2   -3   -3   -3   -3    ·   (penciled)  * a gamble

 Pencil in a stroke with 1 to 7. Nothing on paper touches the mirror.
 c pencil a rest  backspace rub out  x rub out all  escape back  p back  q quit
```

| Key | What it does on paper |
|-|-|
| 1 to 7, c | Pencil that move into the first free turn |
| Backspace, x | Rub out the last penciled move, or all of them |
| Escape, p | Go back to the workshop |

"By my count" is the last cold test, less the listed wear of each stroke that you've played since.
"Would leave" takes off the penciled strokes too, and it's the row that the chart draws. Both count
from the lowest ring. The peak to valley is the largest figure of "Would leave", so it's how far the
highest ring would stand above the lowest. A perfect mirror's is 0.

Penciled moves are in parentheses. A stroke that's penciled, or played since the last cold test, is
marked * as a gamble if the mirror could be warm at its turn. One rest isn't always enough, since a
deep cut can outlast it. If any stroke is marked, the peak to valley also has its least and greatest
value, over every way that the moves since the last cold test could go. Along each way, a stroke may
cut light or deep only if the mirror is warm for it.

Back in the workshop, tonight's notes show this evening's penciled moves, and Enter plays the next.
Whatever you play uses up that turn's penciled move, and the others stay at their hours.

## Finishing
Finishing can't be taken back, so f asks first, and backing out costs nothing. The dialog says what
you'd be settling for:

    Peak to valley 16, with 10 turns left.
    2 penciled moves won't be played.

The figure is the mirror's own, so penciled moves don't count toward it. While the mirror is warm it
says "unknown", since only a cold test reads true. The second line shows if anything is penciled, for
any evening.

The star party gives the true peak to valley above the score, and what it was at the start. Those are
the largest figures of "True height" and of "At the start".

## What's proved
These are proofs about the game's moves and numbers. That each key makes the right move, and that the
screen shows the right numbers, is only tested.

### The mirror
- No move adds glass to any ring. A stroke on a cold mirror takes off exactly its listed wear, and
  one on a warm mirror takes off that, or half more, or half less, with the half rounded down.
- Cooling, by choice or overnight, never changes the true shape, and nor does finishing.
- Every stroke adds heat, by the amounts in NOTES.md. A rest leaves a sixth of it, and each evening
  starts cold.
- A test adds each ring's swelling to its height, and then counts from the lowest. The readings have
  the true shape if the mirror is cold, and never if it's warm. A ring counts as warm from a
  swelling of 1, and as hot from 4.
- Beside a ring with a weaker heat mark, a ring with a stronger one always reads higher than it truly
  stands.
- The last cold test is brought up to date whenever the mirror is cold, and never while it's warm.
- For every mirror that's dealt, there are eight strokes that make it perfect if they all cut
  steadily. That doesn't promise a score of 100, since twelve turns are too few to make all eight on
  a cold mirror.

### Turns, finishing and the score
- A stroke or a rest takes one turn, and is recorded as it was made. The game ends only at the twelfth
  turn, or when you finish, and after that no move changes anything.
- The finishing dialog has a peak to valley just when the mirror is cold, and it's the true one.
- Any key in that dialog either ends the game or leaves it just as it was, and none changes the plan.
  Which keys end it is only tested. So is that y finishes the mirror as it stands, with the peak to
  valley that you were told.
- Being asked about quitting is free. Neither q nor the keys of its dialog change the mirror, its heat,
  your turns, your luck or your plan. That the dialog holds back the other keys is only tested.
 in NOTES.md. Lowering every ring equally doesn't change it, and only a
  level mirror scores 100.
- The final profile and score are those of the true shape, and the starting ones are those of the
  mirror that was dealt.

### The plan
- Planning is free. No key that the game reads on paper changes the mirror, its heat, your turns or
  your luck. That one press is read as one key is only tested, and has the limit in "Running it".
- The paper keeps its word. On any mirror, after any turns, if you play the penciled moves then the
  true peak to valley is within the plan's range. If no stroke was marked, the true shape is "Would
  leave".
- "By my count", "Would leave" and the peak to valley are worked out as "Planning on paper" says.
- There's a range just when a stroke is marked. Starting from the last cold test, some way that the
  moves could go gives each end, and none goes beyond them. Along each way, a stroke cuts light or deep
  only if the mirror is warm for it. Your own mirror's luck needn't give either end.
- Penciling adds a move after the others, if a turn is free. Playing a turn uses up the first
  penciled move, and keeps the rest in order.

### What you're shown
- The game gives out the final profile and score only once it has ended.
- The workshop shows no more than a test would. Two unfinished games with the same turns, readings,
  heat marks, last cold test and penciled moves are drawn just the same, whatever their true shapes.
  So are the finishing dialog's lines on the peak to valley, the turns and the penciled moves.
- The paper knows no more than you do. Two games with the same turns, last cold test and penciled
  moves, which were last cold at the same turn, have their plans drawn just the same.
- Each picture is given the right numbers. The workshop's bars and bands get the latest readings, and
  the plan's bars get "Would leave". The star party's bars and bands get the final profile, and
  Saturn gets the final score.

The proofs that nothing is given away leave out the heading, the list of keys and the rest of the
dialogs.

### Crashes, and other checks
Making a move and taking a test are proved never to crash. That dealing, scoring, planning and drawing
don't crash is only tested.

That a new mirror scores 30 or less is checked each time that one is dealt. The build refuses a
screen that calls the scoring function for itself.

## What's only tested
- That the heading, the list of keys and the rest of the dialogs give nothing away. Generated games
  are compared with others that test alike and differ in all that's hidden.
- That the figures, heat marks, scores and advice on the screen are the game's, and that the pictures
  match the figures. Four whole screens are compared with the files in src/screens.
- That the plan's screen shows its sums, turns and marks, and that the notes show the penciled moves.
- That the finishing dialog shows in full, and agrees with the heading, the plan and the star party.
  That the star party's peaks to valley are the largest figures of its two rows.
- That a stroke is marked only if the mirror really could be warm. Every evening that could be planned
  is compared with a model that tries all the ways that its strokes could cut.
- That the game itself, with some luck, reaches each end of the range. Every first evening of mirror 1,
  and generated plans, are played on from the last cold test with every luck.
- That the words promise no more than is proved about which way a warm test errs. The screens of
  generated games, and the guide above, may say "high" or "low" only in a few listed phrases.
- That all of the help shows at 80 by 24, and that the sample screens above are the game's.
- What the pictures look like, and that only a level profile has straight bands.
- What each key does, and the exit codes. That includes that opening the plan changes nothing, that
  opening the finishing dialog and backing out is free, and that a dialog holds back the
  workshop's keys.
- That q asks just when there's something to lose and room to ask, and that of the game's keys only y
  then quits.
- That a key with Alt does nothing. Every ASCII key and ten longer ones are sent with Alt, as a
  terminal's bytes, on every screen and in every dialog.
- That the roughest mirrors that a game could end with can be scored.
- That a warm stroke's three outcomes are equally likely, and that careful play scores better.
- That dealing finds a mirror, and doesn't go on passing them over.

It's neither proved nor tested that a score of 100 is usually within reach. A search of the first
100,000 mirrors found that it is on all but about one in 130, where the best is 98.
