The search compared 192 shapes. A score is roughly the miss in metres.
generation  best score
         0       2.031
         2       1.718
         4       1.508
         5       1.508

From above, you stand at T and throw up the page. It lands at X.

                   ...........
              ......          ....1.
           ....                    ...
         2..                          ...
        ..                              ...
      ..                                  ..
     ..                                    ..
     .                                      ..
    ..                                        .
    .                                         ..
    .                                          .
    ..                                         ..
     .                                          .
     3.                                         .
      ..                                        .
       ...                                     .X
         ...                                 .. .
           ...                            ...   T
             ....                      ....
                 4.....           5.....
                      ............

    seconds   m ahead    m left      m up
T       0.0       0.0       0.0       1.8
1       0.5       9.5       4.4       3.9
2       1.0       8.3      12.2       6.1
3       1.5       2.5      13.4       6.9
4       2.0      -1.3       9.7       5.6
5       2.5      -1.7       4.5       2.6
X       2.9       1.2       0.2       0.0

Throw: right-handed, 24 m/s, 10 turns a second, tilted 20 degrees, aimed 10 degrees up.
Wood: 6 mm plywood at 680 kg/m3, which weighs 58 g once it's carved.
Wind: 0 m/s, from 45 degrees to the left.
Flight: 2.9 s in still air, 14.9 m out and 6.9 m up.
That's short of the 15 m reach that was asked for.
In simulation it landed 1.2 m from the thrower.

Allowed either way: wind 1 m/s, aim 0 degrees, carving 0 mm.
test flight     m ahead    m left    m away
as planned          1.2       0.2       1.2
softer throw        1.8       1.8       2.5
harder throw        0.0      -0.7       0.7
weaker wind         1.2       0.2       1.2
stronger wind      -1.1      -1.6       1.9
Its worst test flight landed 2.5 m from the thrower (softer throw).

The PDF has 4 pages. Print them at actual size.
