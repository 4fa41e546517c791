 One More Polishing Session  mirror 1             Evening 1 of 3, 10 turns left

 WARM TEST      24 ┤                                          ⣀⠤⠒⠚⣽⣿⣿⣯⠓⠒⠤⣀
 misleading        │                                       ⢀⣴⣾⡇   ⢿⣿⣿⡿   ⢸⣷⣦⡀
                16 ┤                    █████             ⢠⣾⣿⣿⣧⣤⣤⡄ ⣿⣿ ⢠⣤⣤⣼⣿⣿⣷⡄
                   │     █████▆▆▆▆▆▄▄▄▄▄█████▂▂▂▂▂       ⢠⠃⣿⣿⡿⠋⢠⡟ ⢰⣿⣿⡆ ⢻⡄⠙⢿⣿⣿⠘⡄
                 8 ┤▄▄▄▄▄█████████████████████████       ⡞⢠⣿⡟⢠⠇⣾  ⠈⢻⡟⠁  ⣷⠸⡄⢻⣿⡄⢳
                   │██████████████████████████████       ⡇⢸⣿⡇⢾ ⣿ ⠰⣿⢸⡇⣿⠆ ⣿ ⡷⢸⣿⡇⢸
                 0 ┤███████████████████████████████████  ⢧⠘⣿⣧⠘⡆⢿  ⢀⣼⣧⡀  ⡿⢰⠃⣼⣿⠃⡼
                   └ center ───────────────────── edge   ⠘⡄⣿⣿⣷⣄⠘⣧ ⠸⣿⣿⠇ ⣼⠃⣠⣾⣿⣿⢠⠃
 Reading              6   12   11   10   16    9    0     ⠘⢿⣿⣿⡟⠛⠛⠃ ⣿⣿ ⠘⠛⠛⢻⣿⣿⡿⠃
 Heat               ~~~  ~~~    ~    ·    ·    ·    ·      ⠈⠻⢿⡇   ⣾⣿⣿⣷   ⢸⡿⠟⠁
 Last cold test       8   12    9   10   16    9    0         ⠉⠒⠤⢤⣻⣿⣿⣟⡤⠤⠒⠉
                                                         Straight means perfect
 1 Center rub        -4   -2    ·    ·    ·    ·    ·
 2 Tight circles     -1   -4   -2    ·    ·    ·    ·
 3 Wide circles       ·    ·   -2   -4   -1    ·    ·    Tonight's notes
 4 Chordal stroke     ·    ·    ·   -1   -4   -2    ·     7 pm  Center rub
 5 Rim pass           ·    ·    ·    ·    ·   -2   -4     8 pm  Center rub
 6 Long W            -5   -4   -4   -3   -2   -1    ·     9 pm  your move
 7 Short stroke      -2   -2   -3   -3   -3   -3    ·    10 pm

 Warm rings read high beside cooler ones. A stroke now may cut light or deep.
 c let it cool  p plan  f finish  ? how to play  q quit
