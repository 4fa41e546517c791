 One More Polishing Session  mirror 1             Evening 1 of 3, 12 turns left

 COLD TEST      24 ┤                                          ⣀⠤⠒⠚⣽⣿⣿⣯⠓⠒⠤⣀
 reads true        │                                       ⢀⣴⣾⡇   ⢿⣿⣿⡿   ⢸⣷⣦⡀
                16 ┤                    █████             ⢠⣾⣿⣿⣧⣤⣤⡄ ⣿⣿ ⢠⣤⣤⣼⣿⣿⣷⡄
                   │     █████▂▂▂▂▂▄▄▄▄▄█████▂▂▂▂▂       ⢠⠃⣿⣿⡿⠋⢀⣿⠃⢀⣿⣿⡀⠘⣿⡀⠙⢿⣿⣿⠘⡄
                 8 ┤██████████████████████████████       ⡞⢠⣿⡟⢠⡇⢸⡏ ⠉⢻⡟⠉ ⢹⡇⢸⡄⢻⣿⡄⢳
                   │██████████████████████████████       ⡇⢸⣿⡇⢾⡇⢸   ⢸⡇   ⡇⢸⡷⢸⣿⡇⢸
                 0 ┤███████████████████████████████████  ⢧⠘⣿⣧⠘⡇⢸⣇ ⣀⣼⣧⣀ ⣸⡇⢸⠃⣼⣿⠃⡼
                   └ center ───────────────────── edge   ⠘⡄⣿⣿⣷⣄⠈⣿⡄⠈⣿⣿⠁⢠⣿⠁⣠⣾⣿⣿⢠⠃
 Reading              8   12    9   10   16    9    0     ⠘⢿⣿⣿⡟⠛⠛⠃ ⣿⣿ ⠘⠛⠛⢻⣿⣿⡿⠃
 Heat                 ·    ·    ·    ·    ·    ·    ·      ⠈⠻⢿⡇   ⣾⣿⣿⣷   ⢸⡿⠟⠁
                                                              ⠉⠒⠤⢤⣻⣿⣿⣟⡤⠤⠒⠉
                                                         Straight means perfect
 1 Center rub        -4   -2    ·    ·    ·    ·    ·
 2 Tight circles     -1   -4   -2    ·    ·    ·    ·
 3 Wide circles       ·    ·   -2   -4   -1    ·    ·    Tonight's notes
 4 Chordal stroke     ·    ·    ·   -1   -4   -2    ·     7 pm  your move
 5 Rim pass           ·    ·    ·    ·    ·   -2   -4     8 pm
 6 Long W            -5   -4   -4   -3   -2   -1    ·     9 pm
 7 Short stroke      -2   -2   -3   -3   -3   -3    ·    10 pm

 Pick a stroke, 1 to 7, to wear the high rings down to the lowest.
 c let it cool  p plan  f finish  ? how to play  q quit
