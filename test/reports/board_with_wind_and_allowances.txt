The search compared 1,312 shapes. A score is roughly the miss in metres.
generation  best score
         0      15.911
         5      14.853
         6      14.557
         8      14.532
        11      14.403
        17      14.131
        26      13.891
        31      13.842
        32      13.820
        40      13.820

From above, you stand at T and throw up the page. It lands at X.

                 ...........
             .....         ....1
          ...                  ...
        2..                       ...
       ..                           ..
      ..                             ..
     ..                               ..
     .                                 .
    ..                                  .
    .                                   .
    .                                   ..
    ..                                   .
     .                                   .
     ..                                  .
      .3                                 TX
       ..                               ..
        ...                            ..
          ...                        .5.
            ....                   ...
               ......         ......
                    ...4.......

    seconds   m ahead    m left      m up
T       0.0       0.0       0.0       1.8
1       0.5       9.9       3.8       3.3
2       1.0       8.4      12.7       3.4
3       1.5      -0.3      13.3       2.7
4       2.0      -4.6       6.9       1.9
5       2.5      -2.6       1.3       0.9
X       2.8      -0.3       0.0       0.0

Throw: right-handed, 24 m/s, 10 turns a second, tilted 20 degrees, aimed 10 degrees up.
Wood: 6 mm plywood at 680 kg/m3, which weighs 73 g once it's carved.
Blank: 343 x 237 mm, from a board of 1220 x 610 mm.
Wind: 2 m/s, from 45 degrees to the left.
Flight: 2.8 s in that wind, 15.3 m out and 3.5 m up.
That's short of the 40 m reach that was asked for.
In simulation it landed 0.3 m from the thrower.

Allowed either way: wind 1 m/s, aim 5 degrees, carving 0.5 mm.
test flight     m ahead    m left    m away
as planned         -0.3       0.0       0.3
softer throw       -2.8       1.4       3.2
harder throw        1.2      -0.8       1.5
weaker wind         0.4       1.8       1.9
stronger wind      -1.8      -1.7       2.5
lower aim          -1.5       1.0       1.8
higher aim          1.5      -0.4       1.6
shallower cut      -0.1       0.0       0.1
deeper cut         -1.7       0.2       1.7
Its worst test flight landed 3.2 m from the thrower (softer throw).

The PDF has 6 pages. Print them at actual size.
