The search compared 32 shapes. A score is roughly the miss in metres.
generation  best score
         0       7.386

From above, you stand at T and throw up the page. It lands at X.

             ...........
          ....         .....
        ...                ....
      .1.                     ..
     ..                         ..
     .                           ..
    ..                            ..
    .                              ..
    .                               .
    .                               .
    ..                              .
     .                              ..
     ..                              T
      .
      ..
       .2                             .....4
        ..                        ...5.  ...
          ..                    X..    ...
           ....                    .....
              .....          ..3....
                  ............

    seconds   m ahead    m left      m up
T       0.0       0.0       0.0       1.8
1       1.0       6.9      11.2       7.6
2       2.0      -2.7      11.0       6.2
3       3.0      -5.8       1.9       0.4
4       4.0      -2.7      -2.3       4.1
5       5.0      -3.2       0.0       2.2
X       5.3      -4.1       1.6       0.0

Throw: right-handed, 24 m/s, 10 turns a second, tilted 20 degrees, aimed 10 degrees up.
Wood: 6 mm plywood at 680 kg/m3, which weighs 50 g once it's carved.
Wind: 1 m/s, from 60 degrees to the right.
Flight: 5.3 s in that wind, 13.2 m out and 8.2 m up.
That's short of the 15 m reach that was asked for.
In simulation it landed 4.4 m from the thrower.

Allowed either way: wind 2.5 m/s, aim 0 degrees, carving 0 mm.
test flight     m ahead    m left    m away
as planned         -4.1       1.6       4.4
softer throw       -2.9       3.5       4.5
harder throw       -7.3       2.3       7.7
weaker wind        -0.5      -2.2       2.3
stronger wind     -11.3      10.7      15.6
Its worst test flight landed 15.6 m from the thrower (stronger wind). That's a BAD MISS.

The PDF has 4 pages. Print them at actual size.
