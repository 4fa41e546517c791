# Notes

## Rules that must always hold
1. Polishing only ever takes glass off, in whole units. On a cold mirror, a stroke takes off
   exactly what the screen says it will.
2. Cooling never changes my mirror's true shape.
3. Only heat misleads me: every stroke leaves some, waiting gets rid of it, and a cold mirror reads
   true. Beside a ring with a weaker heat mark, a ring with a stronger one always reads higher than
   it truly stands. The game promises me no more than that about which way a warm test errs.
4. My score depends on shape alone. Lowering every ring equally makes no difference, and only the
   exact curve scores 100.
5. I get all my turns and no more, and once the mirror is finished nothing changes it.
6. I don't see the true profile or its score until I've finished. Until then, no screen shows more
   than a test would, except that the plan does sums that I could do myself. So two games with the
   same moves, played and penciled, and the same last cold test, taken at the same turn, show the
   same plan. It shows no score, and suggests no move.
7. Every mirror that I'm handed needs work, and eight steady strokes can make it perfect.
8. Planning and asking are free. Nothing done on paper changes the mirror, its heat, my turns or my
   luck. If I'm asked about finishing or quitting and back out, those and my plan are as they were.
9. The paper keeps its word. If I play the plan, the mirror's true peak to valley is then within the
   range given, and starting from the last cold test, some luck gives each end of it. If no stroke
   was marked, the true shape is just "Would leave".
10. The star party never contradicts what the finishing dialog told me just before I pressed y.
11. No key pressed with Alt changes anything, if its bytes arrive together. That includes Escape and
    Ctrl-C. README.md gives the limit for a slow link.

## Other rules that a player would notice
- The score is 40000 / (400 + U), rounded down, where U adds up the squared difference in height of
  every pair of rings. Unused turns and leftover heat don't count.
- If any ring is warm, a stroke is equally likely to cut light, steady or deep, and that holds for
  all of its rings. The half that's added or taken away is rounded down. No screen names how the
  strokes cut until the end, though a player may work it out.
- Half of a stroke's heat stays in the ring that was cut and a quarter goes to each side, rounded up.
  Heat builds up while you polish, and a rest leaves a sixth of it, rounded down. If a stroke would
  leave every ring equally swollen, the edge swells by a unit less, so that the test still misleads.
- A ring is marked ~ if it has swollen by 1 to 3 units, and ~~~ if by more.
- "Last cold test" shows while the mirror is warm. It has the readings from when the mirror was last
  cold, whether that was at the start, after a rest or after a night.
- The bands bend for any profile that isn't level, even if it's only a unit out.
- Resting a cold mirror still takes a turn.
- The plan's marks and range follow played moves as they do penciled ones, and never use warm
  readings or heat marks. So the range keeps a way that a warm test has since ruled out, even one in
  which a rest that's been played would have cooled the mirror. It's given even if its ends are equal.
- With no turn free, penciling does nothing. Rubbing out never touches a played turn.
- Backspace acts alike whether the terminal sends it as 7f or as Ctrl-H, and it's listed once.
- A retry has the same luck. It starts with nothing penciled, as a new mirror does.
- At the star party and in a dialog, p and Enter do nothing.
- Mirrors are numbered 0 to 4294967295, and a random one is 1 to 9999. The next mirror has the next
  number, and the one after the last is 0.
- While the terminal is smaller than 80 by 24, the game waits, and no key plays a turn or answers a
  dialog. On a larger terminal, the game is centered.
- The quitting dialog takes the place of any that's open, and backing out doesn't bring that one back.
  Keys other than y, n and Escape do nothing in it, including q.
- Quitting exits with 0, and Ctrl-C with 130, even in a dialog. `--help` gives 0, a bad option gives
  2, and having no terminal gives 1.
