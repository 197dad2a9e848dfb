       tick   ahead by     waited round trip     redone      delay

Bob starts 150 ms late.
         55          3      46 ms      56 ms         26          2
        112          0      50 ms      50 ms         16          2
        172          0       1 ms      50 ms          1          2
        232          0       0 ms      50 ms          4          2

The network gets slow, and loses packets.
        292          0       0 ms     250 ms         26          2
        352          0       0 ms     250 ms         37          2
        412          0       0 ms     250 ms         59          2
        472          0       0 ms     250 ms         26          5  proposed: 5 from tick 446
        532          0       0 ms     250 ms         10          5
        592          0       0 ms     250 ms         13          5
        652          0       0 ms     250 ms         13          5

A fight breaks out, and most guesses are wrong.
        712          0       0 ms     250 ms        147          5
        772          0       0 ms     250 ms        190          5
        832          0       0 ms     250 ms        174          5
        892          0       0 ms     250 ms        166          7  proposed: 7 from tick 875
        952          0       0 ms     266 ms         76          7
       1012          0       0 ms     250 ms         73          7
       1072          0       0 ms     266 ms         80          8  proposed: 8 from tick 1061

The network recovers.
       1132          0       0 ms      50 ms          0          8
       1192          0       0 ms      50 ms          0          8
       1252          0       0 ms      50 ms          0          8
       1312          0       0 ms      50 ms          0          8
       1372          0       0 ms      50 ms          0          8
       1432          0       0 ms      50 ms          0          6  proposed: 2 from tick 1472
       1492          0       0 ms      50 ms          0          2
       1552          0       0 ms      50 ms          2          2

Both saw the same game.
