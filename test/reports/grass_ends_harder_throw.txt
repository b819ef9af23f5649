The search compared 32 shapes. A score is roughly the miss in metres.
generation  best score
         0       3.652

From above, you stand at T and throw up the page. It lands at X.

                         ..........
                     .....        .1...
                   ...                ...
                 ...                    ..
                ..                       ..
               ..                         ..
              ..                           ..
              .                             .
             .                              .
             .                              .
             .                              .
             .                              .
             T                             .2
                                           .
    ...5....X                             ..
    .                                    ..
    .4.                                ...
      ...                            ...
        .....                      ...
            ......            ......
                 .........3....

    seconds   m ahead    m left      m up
T       0.0       0.0       0.0       1.8
1       1.0       9.6      -9.4       6.6
2       2.0       0.4     -13.1       7.1
3       3.0      -6.6      -5.6       1.4
4       4.0      -3.3       3.3       3.0
5       5.0      -1.3       2.4       3.1
X       5.5      -1.4       0.5       0.0

Throw: left-handed, 20 m/s, 10 turns a second, tilted 30 degrees, aimed 10 degrees up.
Wood: 6 mm plywood at 680 kg/m3, which weighs 92 g once it's carved.
Flight: 5.5 s in still air, 14.1 m out and 7.9 m up.
That's short of the 15 m reach that was asked for.
In simulation it landed 1.5 m from the thrower.

Allowed either way: wind 0 m/s, aim 0 degrees, carving 0 mm.
test flight     m ahead    m left    m away
as planned         -1.4       0.5       1.5
softer throw        1.3      -1.2       1.8
harder throw       -7.9      -1.5       8.1
Its worst test flight landed 8.1 m from the thrower (harder throw). That's a BAD MISS.

The PDF has 6 pages. Print them at actual size.
