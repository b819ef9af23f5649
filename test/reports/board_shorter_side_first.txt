The search compared 32 shapes. A score is roughly the miss in metres.
generation  best score
         0       4.109

From above, you stand at T and throw up the page. It lands at X.

                                       .........
                                   ....        ....
                                 ...              ...
                               ...                  ..
                              ..                     ..
                             ..                       1
       .......5             ..                        .
     ..4      ....          .                         .
    ..           ..         .                        .
    .             ..       ..                       ..
    .              ..      .                        .
    ..              ..     T                      ..
     .               X                           ..
      .                                         ..
      ..                                      ...
        ..                                  ...
         3.                               ...
          ...                           ...
             ...                    ..2.
                .....          ......
                    ............

    seconds   m ahead    m left      m up
T       0.0       0.0       0.0       1.8
1       1.0       5.2     -10.5       7.7
2       2.0      -5.1      -4.3       7.9
3       3.0      -3.5       7.2       2.3
4       4.0       3.9       8.3       7.4
5       5.0       4.0       5.4       7.2
X       6.0      -0.2       2.6       0.0

Throw: left-handed, 24 m/s, 10 turns a second, tilted 20 degrees, aimed 10 degrees up.
Wood: 4 mm plywood at 680 kg/m3, which weighs 58 g once it's carved.
Blank: 408 x 200 mm, from a board of 3000 x 400 mm.
Flight: 6.0 s in still air, 12.2 m out and 9.0 m up.
That's short of the 15 m reach that was asked for.
In simulation it landed 2.6 m from the thrower.

The PDF has 6 pages. Print them at actual size.
