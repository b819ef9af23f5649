The search compared 32 shapes. A score is roughly the miss in metres.
generation  best score
         0       3.093

From above, you stand at T and throw up the page. It lands at X.

    .3.4
     .5....2
        ...6...
            .....
               ....
                  ...
                    ..7
                      .1.
                       ...
                        ...
                         ...
                          ...
                           ...
                           ...
                            . .
                            ..8
                             ..
                             .X
                             .
                             .
                             T

    seconds   m ahead    m left      m up
T       0.0       0.0       0.0       1.8
1       0.5       6.9       1.8       3.5
2       1.0      10.3       5.1       6.6
3       1.5      10.9       6.6       9.4
4       2.0      10.9       6.9      10.2
5       2.5      10.5       6.5       8.8
6       3.0       9.7       5.0       5.6
7       3.5       7.5       2.1       2.1
8       4.0       2.8      -0.2       0.2
X       4.1       1.7      -0.1       0.0

Throw: right-handed, 16 m/s, 12 turns a second, tilted 35 degrees, aimed 10 degrees up.
Wood: 4 mm plywood at 680 kg/m3, which weighs 46 g once it's carved.
Flight: 4.1 s in still air, 12.9 m out and 10.3 m up.
That's short of the 15 m reach that was asked for.
In simulation it landed 1.7 m from the thrower.

The PDF has 4 pages. Print them at actual size.
