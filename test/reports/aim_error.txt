The search compared 1,312 shapes. A score is roughly the miss in metres.
generation  best score
         0       2.094
         4       2.077
         5       2.057
        10       2.055
        11       1.899
        19       1.743
        20       1.594
        23       1.469
        25       1.407
        31       1.376
        40       1.376

From above, you stand at T and throw up the page. It lands at X.

                  ...........
             ......         ......
           ...                   .1..
         2.                         ...
       ..                             ...
      ..                                ..
     ..                                  ...
     .                                     ..
    ..                                      .
    .                                       ..
    ..                                       .
     .                                        .
     ..                                       .
      3.                                      .
       ..                                     ..
        ..                                     .
          ..                                   .
            ...                              .XT
              .....                       ....
                  .4.....           .5.....
                        .............

    seconds   m ahead    m left      m up
T       0.0       0.0       0.0       1.8
1       0.5       9.8       4.1       3.9
2       1.0       8.9      12.2       6.1
3       1.5       2.6      13.1       6.7
4       2.0      -1.2       8.9       5.2
5       2.5      -1.6       3.2       2.0
X       2.8      -0.1       0.1       0.0

Throw: right-handed, 24 m/s, 10 turns a second, tilted 20 degrees, aimed 10 degrees up.
Wood: 6 mm plywood at 680 kg/m3, which weighs 70 g once it's carved.
Flight: 2.8 s in still air, 15.1 m out and 6.8 m up.
In simulation it landed 0.2 m from the thrower.

Allowed either way: wind 0 m/s, aim 3 degrees, carving 0 mm.
test flight     m ahead    m left    m away
as planned         -0.1       0.1       0.2
softer throw        0.8       1.5       1.7
harder throw       -1.3      -0.7       1.5
lower aim          -1.1       1.4       1.8
higher aim          2.3      -1.7       2.9
Its worst test flight landed 2.9 m from the thrower (higher aim).

The PDF has 6 pages. Print them at actual size.
