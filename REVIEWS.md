# Reviews

## 2027-01-08, of commit 9f12b67
No bug was found.

### What I tried
- 24,400 random keys in the built program, on a real terminal, through the workshop, the plan, both
  dialogs, the star party, retries and next mirrors. After each key, the screen agreed with a separate
  model on its readings, heat marks, sums, gambles, range, turns, peaks to valley and scores. The model
  took only each mirror's starting shape and luck from the game's code.
- The deepest hole (twelve rim passes), a full plan, and nine gambles. Everything fits 80 by 24, and
  a key answers in about 2 ms.
- Function keys, arrows, mouse reports, pasted digits, capitals and other scripts. None plays a turn.
- Shrinking the terminal with a dialog open, sizes from 1 by 1 to 300 by 100, Ctrl-Z and back,
  signals, a hangup, pipes, piping it into itself, and bad options.
- A search for the best play on mirrors 0 to 99,999, knowing their luck. 99,206 can score 100, and the
  other 794 can score 98, the first being mirror 187. That bears out README.md's "one in 130".

### For the owner to decide
README.md or NOTES.md names each of these, so none counts as a bug.

1. **On a warm mirror, the finishing dialog gives nothing to decide by.** Mirror 1, keys 1 4 f, says
   "Peak to valley unknown", and after y it's 12. The last ticket asked for the true figure, with no
   exception. This is the open question in NOTES.md. It's "unknown" even where there's nothing to
   hide: after keys 1 f no stroke was a gamble, and the plan gives the true 16 for free.
2. **The plan's best case can be one that no luck gives.** Mirror 1, keys p 1 1 c 1, says "Peak to
   valley 20, or 16 to 24 as the gambles fall". Playing that can only leave 18, 20, 22 or 24. For 16,
   both gambles would have to cut light, but if the first does, the rest cools the mirror and the second
   cuts steadily. The truth is always within the range, and this is what the plan's ticket asked
   for, but a player may gamble for a figure that's out of reach.
3. **One key loses a game or a plan, without asking.** Mirror 1, keys 1 4 c q, exits at once, and q is
   just below the 1 and 2 keys. On paper, x rubs out all twelve moves with no way back, and it's next
   to c. A game is short, and `--mirror` deals it again with the same luck, if you noted its number.

## 2027-01-08, a second review, of commit bbdcca3
Two bugs were found, both in reading keys. Each case starts with `tmp/main --mirror 1`, at 80 by 24.

### Bugs, worst first
1. **On paper or in a dialog, one key pressed with Alt plays a real turn.**
   - Input: p, then Alt-3. That's `M-3` in tmux, or the bytes 1b 33 in one write.
   - Right answer: the mirror is still 8 12 9 10 16 9 0, with 12 turns left. README.md says "No key
     that's pressed on paper changes the mirror, its heat, your turns or your luck", and lists that as
     proved. NOTES.md's rule 9 agrees, and the plan's ticket says that "other keys do nothing".
   - What it did: the plan closed, and Wide circles was played without warning. A warm test reads
     8 13 9 9 17 10 0, with 11 turns left. After f and y, the true heights are 8 12 7 6 15 9 0.
   - These spend a turn too: p Alt-c; p 1 4 Alt-Enter; ? Alt-3; f Alt-3; and p 1 p f Alt-Enter.
     README.md says that a dialog holds back the workshop's keys.
   - Alt-Backspace, which rubs out a word in a shell, closes the plan and rubs out nothing. So after
     p 1 4 Alt-Backspace, a 2 that's meant for the paper cuts the glass.
2. **Backspace rubs nothing out on a terminal whose Backspace key sends Ctrl-H.**
   - Input: with TERM=vt100 and `stty erase ^H`, keys p 1 4, and then Backspace, which is the byte 08.
   - Right answer: Chordal stroke is rubbed out, and "Would leave" is 4 10 9 10 16 9 0, as it is for the
     byte 7f. README.md and the list of keys both offer Backspace, and README.md asks only for a size
     and a font.
   - What it did: nothing. "Would leave" stays 4 10 9 9 12 7 0, and the only way to correct a move is
     to rub out the whole plan with x.

### What else I tried
None of this found a bug.
- On paper and in the workshop: the keypad's Enter, Enter as CR LF, Delete, control keys, the special
  keys of rxvt, Konsole and the Linux console, a terminal's replies, and a paste with Escape in it.
- TERM as dumb, vt100, linux or unset, NO_COLOR, LANG=C, and a terminal that gives its size as 0 by 0.
- The widest heading (mirror 4294967295), and the tallest finishing dialog (warm, with a plan).
- 3,000 games in one run, which stayed at about 3 MB. An idle game uses no processor time, and 1,000
  keys typed ahead on a plan of nine gambles take just over a second.
- The star parties of 400 games, with scores from 8 to 100. No two different profiles had the same
  bands, and Saturn suited its verdict at the five scores that I looked at.

### For the owner to decide
The first review's three points still stand. These two are new.

1. **A warm test nearly always tells how a gamble went, to a player who does the sums.** NOTES.md says
   "You only learn how the strokes went at the end", and keeping a gamble secret is its reason for the
   finishing dialog's "unknown". But after keys 1 4, on each of mirrors 1 to 100, the fifth ring reads 1,
   2 or 3 lower beside the edge than in the last cold test, for a light, steady or deep cut. In a model
   of every run of moves and cuts in an evening, the tests and heat marks fix the true shape in 3,376 of
   3,443 warm cases. The other 67 end in a Short stroke, and leave the edge in doubt by one unit. This
   bears on the open question: giving the true figure would mostly save the player some sums.
2. **On a slow link, a special key can play a turn.** On paper, I sent Delete (1b 5b 33 7e) with 60 ms
   after its first byte. The plan closed, and its 3 played Wide circles. With 40 ms, nothing happened.
   It isn't counted as a bug, since at some delay any program has to take that first byte for Escape.
