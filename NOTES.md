# Notes

## Open questions
None blocks play. SPEC.md gives no numbers, so the rings, strokes, evenings and scoring are our own.

## Rules that must always hold
1. Polishing only ever takes glass off, in whole units. On a cold mirror, a stroke takes off
   exactly what the screen says it will.
2. Cooling never changes my mirror's true shape.
3. Only heat misleads me: every stroke leaves some, waiting gets rid of it, and a cold mirror reads
   true.
4. My score depends on shape alone. Lowering every ring equally makes no difference, and only the
   exact curve scores 100.
5. I get all my turns and no more, and once the mirror is finished nothing changes it.
6. I don't see the true profile or its score until I've finished.
7. Every mirror that I'm handed needs work, and eight steady strokes can make it perfect.
