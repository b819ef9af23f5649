The search compared 32 shapes. A score is roughly the miss in metres.
generation  best score
         0       9.945

From above, you stand at T and throw up the page. It lands at X.

                                             ...4.
                                           ...   ...
                                           5       ..
                                          ..        ..
                                          .          ..
          ...............                 ..          .
        ...             ....               .          .
      ...                  ....            .          .
     ..                       ..           .          .
    ..                         ...         ..         .
    1                            ..         .        .3
    ..                            ..        .        .
     .                             ..       6       .
     ..                             .       .     ..
      ...                           ..      .    ..
        ...                 X.       .      .  ...
          ....               ..      .     .....
             ......           ....   .  .....
                  .........     .......7.
                           ...2..     .
                                      T

    seconds   m ahead    m left      m up
T       0.0       0.0       0.0       1.8
1       1.0       6.5      11.0       6.0
2       2.0       0.9       2.6       7.6
3       3.0       6.8      -5.3       4.1
4       4.0      12.9      -3.5       7.5
5       5.0      11.8      -1.7       6.3
6       6.0       5.2      -2.2       2.4
7       7.0       1.3      -0.4       3.8
X       7.9       2.9       3.0       0.0

Throw: right-handed, 24 m/s, 10 turns a second, tilted 20 degrees, aimed 10 degrees up.
Wood: 3 mm plywood at 680 kg/m3, which weighs 33 g once it's carved.
Flight: 7.9 s in still air, 13.4 m out and 8.0 m up.
That's short of the 15 m reach that was asked for.
In simulation it landed 4.2 m from the thrower.

Allowed either way: wind 0 m/s, aim 0 degrees, carving 0.9 mm.
test flight     m ahead    m left    m away
as planned          2.9       3.0       4.2
softer throw        2.8       2.5       3.8
harder throw        3.2       3.2       4.5
shallower cut      20.5      21.5      29.7
deeper cut         -6.9      -4.8       8.4
Its worst test flight landed 29.7 m from the thrower (shallower cut). That's a BAD MISS.

The PDF has 6 pages. Print them at actual size.
