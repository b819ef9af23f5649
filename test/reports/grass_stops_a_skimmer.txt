The search compared 1,312 shapes. A score is roughly the miss in metres.
generation  best score
         0       7.492
         2       7.124
         3       6.996
         4       6.141
         7       5.551
         9       5.462
        10       5.429
        12       5.353
        13       5.133
        17       5.117
        18       5.010
        19       4.946
        20       4.883
        25       4.873
        27       4.860
        29       4.846
        30       4.817
        31       4.803
        33       4.801
        34       4.794
        35       4.793
        37       4.783
        38       4.774
        40       4.769

From above, you stand at T and throw up the page. It lands at X.

                 ............
            ......          ..1....
         ....                     .....
       ...                            ...
      ..                                 ...
     2.                                    ..
     .                                       ..
    .                                         ..
    .                                           .
    ..                                           ..
     ..                                           .
      ..                                           .
       ..                                          ..
        ..3.                                        .
           ....                                     ..
              ......                                 .
                    ............4....................5
                                                     ...
                                                     . .
                                                     .6.
                                                     TX

    seconds   m ahead    m left      m up
T       0.0       0.0       0.0       1.8
1       1.0      11.6       7.2       2.0
2       2.0       8.8      14.7       4.6
3       3.0       4.0      13.2       3.8
4       4.0       2.2       6.4       0.5
5       5.0       2.1       0.2       1.1
6       6.0       0.3      -0.1       0.2
X       6.1       0.1       0.0       0.0

Throw: right-handed, 16 m/s, 10 turns a second, tilted 16 degrees, aimed 6 degrees up.
Wood: 9 mm plywood at 680 kg/m3, which weighs 136 g once it's carved.
Flight: 6.1 s in still air, 17.2 m out and 4.9 m up.
That's short of the 20 m reach that was asked for.
In simulation it landed 0.1 m from the thrower.

Allowed either way: wind 0 m/s, aim 0 degrees, carving 0 mm.
test flight     m ahead    m left    m away
as planned          0.1       0.0       0.1
softer throw        3.9       9.3      10.1
harder throw       -2.7       1.8       3.2
Its worst test flight landed 10.1 m from the thrower (softer throw). That's a BAD MISS.

The PDF has 6 pages. Print them at actual size.
