The search compared 1,312 shapes. A score is roughly the miss in metres.
generation  best score
         0       2.169
         2       1.576
         5       1.569
         6       1.478
         7       1.453
         9       1.164
        12       1.114
        20       1.088
        23       0.719
        40       0.719

From above, you stand at T and throw up the page. It lands at X.

                  ...........
             ......         ......
          ....                   .1..
        .2.                         ...
       ..                             ...
      ..                                ..
     ..                                   ..
     .                                     ..
    ..                                      .
    .                                        .
    ..                                       ..
     .                                        .
     ..                                       .
      3                                       ..
       ..                                      .
        ..                                     .
         ...                                   .
            ...                              ..TX
              .....                      ....
                  ...4..           .....5.
                       .............

    seconds   m ahead    m left      m up
T       0.0       0.0       0.0       1.8
1       0.5       9.8       4.2       3.8
2       1.0       8.8      12.5       5.4
3       1.5       2.2      13.3       5.5
4       2.0      -1.7       8.6       3.8
5       2.5      -1.5       2.4       1.0
X       2.7       0.0       0.0       0.0

Throw: right-handed, 24 m/s, 10 turns a second, tilted 20 degrees, aimed 10 degrees up.
Wood: 6 mm plywood at 680 kg/m3, which weighs 85 g once it's carved.
Blank: 392 x 214 mm, from a board of 700 x 350 mm.
Flight: 2.7 s in still air, 15.3 m out and 5.7 m up.
In simulation it landed 0.0 m from the thrower.

The PDF has 6 pages. Print them at actual size.
