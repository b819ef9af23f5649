The search compared 32 shapes. A score is roughly the miss in metres.
generation  best score
         0       2.935

From above, you stand at T and throw up the page. It lands at X.

              .........
          ....        ..... ...2........
        ...             .....          .....
       ..            ...     ..            ...
     ..            ...        ..             ...
     .           ...           ..              ..
    ..          ..5...          .               ..
    .           . .. .....      ..               ..
    .          ..  ...   ....    .                .
    ..         .      ...   ...  .                .
     .         .        ...   ....                .
     ..        .          ...   .TX               .
      .        ..           ...                   .
      ..        .             ..                 .
        ..      ..             ...              ..
         ..      ..              4.            ..
          ...     ...             .          ..
            ....    .3.           .        ...
               ....   ...         .     ....
                  ...... ................
                       ........1....

    seconds   m ahead    m left      m up
T       0.0       0.0       0.0       1.8
1       2.0      -7.8       0.9       5.9
2       4.0       8.2       1.0       8.8
3       6.0      -5.6       5.1       5.3
4       8.0      -3.9      -0.1       5.5
5      10.0       3.9       6.7       4.6
X      11.9      -0.3      -0.1       0.0

Throw: right-handed, 28 m/s, 13 turns a second, tilted 15 degrees, aimed 10 degrees up.
Wood: 4 mm plywood at 680 kg/m3, which weighs 63 g once it's carved.
Flight: 11.9 s in still air, 13.0 m out and 8.9 m up.
That's short of the 15 m reach that was asked for.
In simulation it landed 0.3 m from the thrower.

The PDF has 6 pages. Print them at actual size.
