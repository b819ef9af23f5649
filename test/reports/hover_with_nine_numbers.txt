The search compared 32 shapes. A score is roughly the miss in metres.
generation  best score
         0       2.997

From above, you stand at T and throw up the page. It lands at X.

    .4.5
      .3.6..
          ....7
             .2...
                ....
                  ....
                    ....
                     ..8.
                       ...
                        .1.
                         ..
                          ..
                           ..
                           ..
                           9..
                           . .
                          .  .
                         ..  ..
                         X    .
                              .
                              T

    seconds   m ahead    m left      m up
T       0.0       0.0       0.0       1.8
1       0.5       7.5       1.8       3.5
2       1.0      11.9       5.5       6.5
3       1.5      13.4       7.9       9.8
4       2.0      13.8       8.8      11.6
5       2.5      13.8       8.8      11.4
6       3.0      13.5       7.8       9.3
7       3.5      12.3       5.6       5.8
8       4.0       9.2       2.4       2.5
9       4.5       3.9       1.0       0.8
X       4.7       1.3       1.7       0.0

Throw: right-handed, 17 m/s, 12 turns a second, tilted 35 degrees, aimed 10 degrees up.
Wood: 4 mm plywood at 680 kg/m3, which weighs 48 g once it's carved.
Flight: 4.7 s in still air, 16.5 m out and 11.8 m up.
In simulation it landed 2.1 m from the thrower.

The PDF has 4 pages. Print them at actual size.
