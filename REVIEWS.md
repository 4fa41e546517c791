# Reviews

## 2027-01-08, of commit 9f12b67
No bug was found.

### What I tried
- 24,400 random keys in the built program, on a real terminal, through the workshop, the plan, both
  dialogs, the star party, retries and next mirrors. After each key, the screen agreed with a separate
  model on its readings, heat marks, sums, gambles, range, turns, peaks to valley and scores. The model
  took only each mirror's starting shape and luck from the game's code.
- The deepest hole (twelve rim passes), a full plan, and nine gambles. Everything fits 80 by 24, and
  a key answers in about 2 ms.
- Function keys, arrows, mouse reports, pasted digits, capitals and other scripts. None plays a turn.
- Shrinking the terminal with a dialog open, sizes from 1 by 1 to 300 by 100, Ctrl-Z and back,
  signals, a hangup, pipes, piping it into itself, and bad options.
- A search for the best play on mirrors 0 to 99,999, knowing their luck. 99,206 can score 100, and the
  other 794 can score 98, the first being mirror 187. That bears out README.md's "one in 130".

### For the owner to decide
README.md or NOTES.md names each of these, so none counts as a bug.

1. **On a warm mirror, the finishing dialog gives nothing to decide by.** Mirror 1, keys 1 4 f, says
   "Peak to valley unknown", and after y it's 12. The last ticket asked for the true figure, with no
   exception. This is the open question in NOTES.md. It's "unknown" even where there's nothing to
   hide: after keys 1 f no stroke was a gamble, and the plan gives the true 16 for free.
2. **The plan's best case can be one that no luck gives.** Mirror 1, keys p 1 1 c 1, says "Peak to
   valley 20, or 16 to 24 as the gambles fall". Playing that can only leave 18, 20, 22 or 24. For 16,
   both gambles would have to cut light, but if the first does, the rest cools the mirror and the second
   cuts steadily. The truth is always within the range, and this is what the plan's ticket asked
   for, but a player may gamble for a figure that's out of reach.
3. **One key loses a game or a plan, without asking.** Mirror 1, keys 1 4 c q, exits at once, and q is
   just below the 1 and 2 keys. On paper, x rubs out all twelve moves with no way back, and it's next
   to c. A game is short, and `--mirror` deals it again with the same luck, if you noted its number.
