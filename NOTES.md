# Notes

SPEC.md gives no numbers, so the rings, strokes, evenings and scoring are our own.

## Rules that must always hold
1. Polishing only ever takes glass off, in whole units. On a cold mirror, a stroke takes off
   exactly what the screen says it will.
2. Cooling never changes my mirror's true shape.
3. Only heat misleads me: every stroke leaves some, waiting gets rid of it, and a cold mirror reads
   true.
4. My score depends on shape alone. Lowering every ring equally makes no difference, and only the
   exact curve scores 100.
5. I get all my turns and no more, and once the mirror is finished nothing changes it.
6. I don't see the true profile or its score until I've finished. Until then, no screen shows more
   than a test would, and a test reads true only when it's cold. The one exception is the plan,
   which does sums that I could do from what I've been shown. So its count may match the true shape
   while the mirror is warm. It shows no score, and suggests no move.
7. Every mirror that I'm handed needs work, and eight steady strokes can make it perfect.
8. A ring with a stronger heat mark always reads higher, beside a ring with a weaker one, than it
   truly stands. Nothing that the game tells me promises more than that about which way a warm test
   errs.
9. Planning is free. Nothing done on paper changes the mirror, its heat, my turns or my luck.
10. The paper keeps its word. If I play the plan, the mirror's true peak to valley is then within
    the range given. If no stroke was marked, its true shape is just "Would leave".
11. The paper knows no more than I do. Two games with the same turns, last cold test and penciled
    moves, and which were last cold at the same turn, show the same plan.
12. The star party never contradicts what the finishing dialog told me just before I pressed y.
13. Asking is free. If I'm asked about finishing or quitting and back out, the mirror, its heat, my
    turns, my luck and my plan are as they were.
14. No key pressed with Alt changes anything, if its bytes arrive together. That includes Escape and
    Ctrl-C. README.md gives the limit for a slow link.
15. Starting from the last cold test, some luck gives each end of the plan's range.

## Other rules that a player would notice
- The score is 40000 / (400 + U), rounded down, where U adds up the squared difference in height of
  every pair of rings. Unused turns and leftover heat don't count.
- A score of 100 needn't be within reach on every mirror. No mirror is passed over for that, and a
  retry has the same luck.
- If any ring is warm, a stroke is equally likely to cut light, steady or deep, and that holds for
  all of its rings. The half that's added or taken away is rounded down. No screen names how the
  strokes cut until the end, though a player may work it out.
- Half of a stroke's heat stays in the ring that was cut and a quarter goes to each side, rounded up.
  Heat builds up while you polish, and a rest leaves a sixth of it, rounded down. If a stroke would
  leave every ring equally swollen, the edge swells by a unit less, so that the test still misleads.
- An evening's last stroke leaves heat as any other does, and the night cools it before the next
  test. There's no test before bed.
- A ring is marked ~ if it has swollen by 1 to 3 units, and ~~~ if by more.
- "Last cold test" shows while the mirror is warm. It has the readings from when the mirror was last
  cold, whether that was at the start, after a rest or after a night.
- The bands bend for any profile that isn't level, even if it's only a unit out.
- Resting a cold mirror still takes a turn.
- The plan's gambles are worked out from the moves since the last cold test alone, and never from
  warm readings or heat marks. Strokes from before that test have no mark.
- The plan's range follows played moves as it does penciled ones. So it keeps a way that a warm test
  has since ruled out, even one in which a rest that's been played would have cooled the mirror. It's
  given whenever a stroke is marked, even if its ends are equal.
- With no turn free, penciling does nothing. Rubbing out never touches a played turn.
- Backspace acts alike whether the terminal sends it as 7f or as Ctrl-H, and it's listed once.
- On a warm mirror, the finishing dialog says "Peak to valley unknown, with 11 turns left." Only a
  cold test reads true, so that holds even if no stroke was a gamble, and the plan's count is sure to
  be right.
- A retry or a new mirror starts with nothing penciled. At the star party and in a dialog, p and
  Enter do nothing.
- Mirrors are numbered 0 to 4294967295, and the one after the last is 0. A random one is 1 to 9999.
- "Next mirror" is always the next number, even when that deals the same shape.
- While the terminal is smaller than 80 by 24, the game waits, and no key plays a turn.
- The quitting dialog takes the place of any that's open, and backing out doesn't bring that one back.
  Keys other than y, n and Escape do nothing in it, including q.
- Quitting exits with 0, and Ctrl-C with 130, even in a dialog. A bad option gives 2, and having no
  terminal gives 1.
