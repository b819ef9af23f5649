The search compared 32 shapes. A score is roughly the miss in metres.
generation  best score
         0       6.124

From above, you stand at T and throw up the page. It lands at X.

                ..........
           .....         ..1..
         ...                 ....
       ...                      ..
      2.                         ...
     ..                            ..
     .                              .
    ..                              ..
    .                                .
    .                                ..
    ..                                .
     .                                .
     ..                               T
      ..
       .3.
         ..
          ...
             ...
               ....
                  ....4.           .X
                        ............

    seconds   m ahead    m left      m up
T       0.0       0.0       0.0       1.8
1       0.5       9.5       4.6       3.9
2       1.0       6.6      13.4       5.4
3       1.5      -1.7      12.6       4.8
4       2.0      -6.1       6.5       2.5
X       2.4      -6.2       0.8       0.0

Throw: right-handed, 24 m/s, 10 turns a second, tilted 20 degrees, aimed 10 degrees up.
Wood: 6 mm plywood at 680 kg/m3, which weighs 83 g once it's carved.
Wind: 2 m/s, from 0 degrees to the left.
Flight: 2.4 s in that wind, 14.9 m out and 5.5 m up.
That's short of the 15 m reach that was asked for.
In simulation it landed 6.2 m from the thrower. That's a BAD MISS.

Allowed either way: wind 1 m/s, aim 3 degrees, carving 0.3 mm.
test flight     m ahead    m left    m away
as planned         -6.2       0.8       6.2
softer throw       -5.4       1.6       5.6
harder throw       -7.0       0.4       7.1
weaker wind        -3.9       1.0       4.0
stronger wind      -8.4       0.6       8.4
lower aim          -6.7       1.7       6.9
higher aim         -5.2      -0.5       5.2
shallower cut      -3.2      -0.7       3.3
deeper cut         -7.7       2.0       8.0
Its worst test flight landed 8.4 m from the thrower (stronger wind). That's a BAD MISS.

The PDF has 6 pages. Print them at actual size.
