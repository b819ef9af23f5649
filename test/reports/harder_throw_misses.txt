The search compared 32 shapes. A score is roughly the miss in metres.
generation  best score
         0       3.756

From above, you stand at T and throw up the page. It lands at X.

                ...1.......
            .....         ......
          ...                  ...
        ...                       ..
       ..                           ..
      ..                              ..
     ..                                ..
     .                                  .
    ..                                   .
    .                                    ..
    2                                     .
     .                                    ..
     .                                     .
      .                                    .
      ..                                   .
       ...                                 .
         ...                               T
           ...                                 X..5..
             .....                              4...
                 .....3.                .........
                       .................

    seconds   m ahead    m left      m up
T       0.0       0.0       0.0       1.8
1       1.0       9.8       7.8       6.1
2       2.0       3.7      12.3       6.7
3       3.0      -2.3       6.8       1.7
4       4.0      -1.7      -1.7       1.8
5       5.0      -0.8      -2.1       1.0
X       5.2      -0.9      -1.4       0.0

Throw: right-handed, 18 m/s, 8 turns a second, tilted 35 degrees, aimed 10 degrees up.
Wood: 6 mm plywood at 680 kg/m3, which weighs 63 g once it's carved.
Flight: 5.2 s in still air, 13.6 m out and 7.4 m up.
That's short of the 15 m reach that was asked for.
In simulation it landed 1.6 m from the thrower.

Allowed either way: wind 0 m/s, aim 0 degrees, carving 0 mm.
test flight     m ahead    m left    m away
as planned         -0.9      -1.4       1.6
softer throw        2.0       1.7       2.6
harder throw       -4.5       4.5       6.4
Its worst test flight landed 6.4 m from the thrower (harder throw). That's a BAD MISS.

The PDF has 6 pages. Print them at actual size.
