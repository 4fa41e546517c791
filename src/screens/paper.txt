 One More Polishing Session  mirror 1              Evening 2 of 3, 6 turns left

 ON PAPER       12 ┤                                    Evening 1
 not a test        │                                     7 pm  Center rub
                 8 ┤                                     8 pm  Chordal stroke
                   │                                     9 pm  Let it cool
                 4 ┤                    █████           10 pm  Tight circles
                   │               ▄▄▄▄▄██████████
                 0 ┤███████████████████████████████████ Evening 2
                   └ center ───────────────────── edge   7 pm  Tight circles
 Would leave          0    0    0    1    4    2    0    8 pm  Chordal stroke *
 By my count          2    2    5    8    8    5    0    9 pm (Wide circles)  *
 Peak to valley 4, or 2 to 7 as the gambles fall        10 pm (Let it cool)

 1 Center rub        -4   -2    ·    ·    ·    ·    ·   Evening 3
 2 Tight circles     -1   -4   -2    ·    ·    ·    ·    7 pm (Short stroke)
 3 Wide circles       ·    ·   -2   -4   -1    ·    ·    8 pm  free
 4 Chordal stroke     ·    ·    ·   -1   -4   -2    ·    9 pm  free
 5 Rim pass           ·    ·    ·    ·    ·   -2   -4   10 pm  free
 6 Long W            -5   -4   -4   -3   -2   -1    ·
 7 Short stroke      -2   -2   -3   -3   -3   -3    ·   (penciled)  * a gamble

 Pencil in a stroke with 1 to 7. Nothing on paper touches the mirror.
 c pencil a rest  backspace rub out  x rub out all  escape back  p back  q quit
