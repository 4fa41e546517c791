 One More Polishing Session  mirror 1                            The star party

 TRUE PROFILE   12 ┤                                          ⣀⡤⠒⠚⢹⣿⣿⡏⠓⠒⢤⣀
                   │                                       ⢀⡴⣾⣿⣧  ⠸⣿⣿⠇  ⣼⣿⣷⢦⡀
                 8 ┤                    ▄▄▄▄▄             ⢠⠎ ⣿⣿⣿⣷⠄ ⣿⣿ ⠠⣾⣿⣿⣿ ⠱⡄
                   │     █████▄▄▄▄▄     █████▄▄▄▄▄       ⢠⠃  ⠈⠉⣹⡟ ⢰⣿⣿⡆ ⢻⣏⠉⠁  ⠘⡄
                 4 ┤▄▄▄▄▄█████████████████████████       ⣾    ⢀⣿  ⠈⢻⡟⠁  ⣿⡀    ⣷
                   │██████████████████████████████       ⣿   ⢸⢸⣿   ⢸⡇   ⣿⡇⡇   ⣿
                 0 ┤███████████████████████████████████  ⢿    ⠈⣿  ⢀⣼⣧⡀  ⣿⠁    ⡿
                   └ center ───────────────────── edge   ⠘⡄  ⢀⣀⣹⣧ ⠸⣿⣿⠇ ⣼⣏⣀⡀  ⢠⠃
 True height          3    6    5    4    7    5    0     ⠘⢆ ⣿⣿⣿⡿⠂ ⣿⣿ ⠐⢿⣿⣿⣿ ⡰⠃
 At the start         8   12    9   10   16    9    0      ⠈⠳⢿⣿⡟  ⢰⣿⣿⡆  ⢻⣿⡿⠞⠁
                Peak to valley 7, from 16 at the start.       ⠉⠓⠤⢤⣸⣿⣿⣇⡤⠤⠚⠉
                        ⠄ ⠄ ⠄                            Straight means perfect
              ⠄⠁⠄⠅⢅⢕⢅⢕⢅⢕⢅⠕⢅⢕⢅⠕⢅⠅⢅⠅⠄⠅⠄
        ⠄ ⠄⠁⠄⢕⢅⢕⢵⢕⢵⢽⢵⢝⢽⢝⢵⢝⢵⢕⢕⢝⢵⢕⢕⢕⢕⠕⠅⠅⠄⠁  Score 64 of 100
     ⠁⠄⠅⢅⢕⢕⢕⢕⢕⢵⢽⣽⢿⣽⢿⣽⢿⣽⢿⣽⢽⢵⢝⢕⢝⢕⢝⢵⢽⢵⢕⢕⠅⠅⠁  It began at 28.
    ⠄⠅⢅⢕⢵⢝⢵⢝⢝⢝⢽⢽⢽⢿⣽⢿⣽⢿⣽⢿⣽⢝⢕⢝⢕⢝⢽⢝⢽⢝⢽⢝⠕⠅⠅⠁
   ⠁⢅⢕⢵⢽⢵⢝⢕⢝⢕⢝⢕⢝⢽⢿⣽⢿⣽⢿⣽⢿⢽⢿⢽⢝⢕⢕⢕⢝⢝⠝⠕⠕⠅⠅⠅⠁  Saturn has ears, as it did for
   ⠅⢅⠝⢕⢽⢽⢝⢵⢝⢕⢕⢵⢝⢽⢿⢽⢿⢽⢽⢽⢿⢽⢟⢽⢝⢕⠝⢕⠕⠅⠕⠅⠁⠁⠁    Galileo. You blame the air.
   ⠁⠅⠑⠕⠝⢕⠝⢕⢝⢕⢝⢕⠝⢝⢝⢽⢝⢝⠝⢝⠝⢕⠕⠕⠕⠕⠅⠅⠁⠅⠁ ⠁
   ⠁ ⠁⠅⠑⠅⠕⠅⠕⠕⠕⠅⠕⠅⠕⠅⠕⠅⠅⠅⠑⠅⠁⠅⠁⠁⠁ ⠁          5 strokes: 0 cut deep, 0 cut light
       ⠁ ⠁ ⠁⠁⠁⠅⠁⠅⠁ ⠁ ⠁ ⠁ ⠁
 n next mirror  r retry this one  q quit
