#!/bin/sh
# Searches with no wind and no allowances. Each gives just this report on any number of cores, and
# the PDF's first page has its lines from "Throw:" on, but for the count of pages.
set -e

expect_report() {
  cat > expected.txt
  for cores in 1 3 8; do
    STET_CORES=$cores "$PROGRAM" mine.pdf "$@" > report.txt
    diff expected.txt report.txt
  done

  sed -n '1,/^endstream/s/.* Tm (\(.*\)) Tj ET$/\1/p' mine.pdf | tr -d '\\' > first_page.txt
  sed -n '/^The PDF has/d; /^Throw:/,$p' expected.txt | grep . > wanted.txt
  if grep -vxFf first_page.txt wanted.txt; then echo "not on the first page: $*"; exit 1; fi
}

# The grass ends the planned flight.
expect_report --speed 28 --spin 13 --tilt 15 --thickness 4 --generations 0 --seed 188 <<'END'
The search compared 32 shapes. A score is roughly the miss in metres.
generation  best score
         0       2.935

From above, you stand at T and throw up the page. It lands at X.

              .........
          ....        ..... ...2........
        ...             .....          .....
       ..            ...     ..            ...
     ..            ...        ..             ...
     .           ...           ..              ..
    ..          ..5...          .               ..
    .           . .. .....      ..               ..
    .          ..  ...   ....    .                .
    ..         .      ...   ...  .                .
     .         .        ...   ....                .
     ..        .          ...   .TX               .
      .        ..           ...                   .
      ..        .             ..                 .
        ..      ..             ...              ..
         ..      ..              4.            ..
          ...     ...             .          ..
            ....    .3.           .        ...
               ....   ...         .     ....
                  ...... ................
                       ........1....

    seconds   m ahead    m left      m up
T       0.0       0.0       0.0       1.8
1       2.0      -7.8       0.9       5.9
2       4.0       8.2       1.0       8.8
3       6.0      -5.6       5.1       5.3
4       8.0      -3.9      -0.1       5.5
5      10.0       3.9       6.7       4.6
X      11.9      -0.3      -0.1       0.0

Throw: right-handed, 28 m/s, 13 turns a second, tilted 15 degrees, aimed 10 degrees up.
Wood: 4 mm plywood at 680 kg/m3, which weighs 63 g once it's carved.
Flight: 11.9 s in still air, 13.0 m out and 8.9 m up.
That's short of the 15 m reach that was asked for.
In simulation it landed 0.3 m from the thrower.

The PDF has 6 pages. Print them at actual size.
END

# The planned flight comes back, but the harder throw is a bad miss.
expect_report --speed 18 --spin 8 --tilt 35 --generations 0 --seed 18 <<'END'
The search compared 32 shapes. A score is roughly the miss in metres.
generation  best score
         0       3.756

From above, you stand at T and throw up the page. It lands at X.

                ...1.......
            .....         ......
          ...                  ...
        ...                       ..
       ..                           ..
      ..                              ..
     ..                                ..
     .                                  .
    ..                                   .
    .                                    ..
    2                                     .
     .                                    ..
     .                                     .
      .                                    .
      ..                                   .
       ...                                 .
         ...                               T
           ...                                 X..5..
             .....                              4...
                 .....3.                .........
                       .................

    seconds   m ahead    m left      m up
T       0.0       0.0       0.0       1.8
1       1.0       9.8       7.8       6.1
2       2.0       3.7      12.3       6.7
3       3.0      -2.3       6.8       1.7
4       4.0      -1.7      -1.7       1.8
5       5.0      -0.8      -2.1       1.0
X       5.2      -0.9      -1.4       0.0

Throw: right-handed, 18 m/s, 8 turns a second, tilted 35 degrees, aimed 10 degrees up.
Wood: 6 mm plywood at 680 kg/m3, which weighs 63 g once it's carved.
Flight: 5.2 s in still air, 13.6 m out and 7.4 m up.
That's short of the 15 m reach that was asked for.
In simulation it landed 1.6 m from the thrower.

Allowed either way: wind 0 m/s, aim 0 degrees, carving 0 mm.
test flight     m ahead    m left    m away
as planned         -0.9      -1.4       1.6
softer throw        2.0       1.7       2.6
harder throw       -4.5       4.5       6.4
Its worst test flight landed 6.4 m from the thrower (harder throw). That's a BAD MISS.

The PDF has 6 pages. Print them at actual size.
END

# The grass ends the harder throw, which makes it a bad miss.
expect_report --speed 20 --spin 10 --tilt 30 --hand left --generations 0 --seed 60 <<'END'
The search compared 32 shapes. A score is roughly the miss in metres.
generation  best score
         0       3.652

From above, you stand at T and throw up the page. It lands at X.

                         ..........
                     .....        .1...
                   ...                ...
                 ...                    ..
                ..                       ..
               ..                         ..
              ..                           ..
              .                             .
             .                              .
             .                              .
             .                              .
             .                              .
             T                             .2
                                           .
    ...5....X                             ..
    .                                    ..
    .4.                                ...
      ...                            ...
        .....                      ...
            ......            ......
                 .........3....

    seconds   m ahead    m left      m up
T       0.0       0.0       0.0       1.8
1       1.0       9.6      -9.4       6.6
2       2.0       0.4     -13.1       7.1
3       3.0      -6.6      -5.6       1.4
4       4.0      -3.3       3.3       3.0
5       5.0      -1.3       2.4       3.1
X       5.5      -1.4       0.5       0.0

Throw: left-handed, 20 m/s, 10 turns a second, tilted 30 degrees, aimed 10 degrees up.
Wood: 6 mm plywood at 680 kg/m3, which weighs 92 g once it's carved.
Flight: 5.5 s in still air, 14.1 m out and 7.9 m up.
That's short of the 15 m reach that was asked for.
In simulation it landed 1.5 m from the thrower.

Allowed either way: wind 0 m/s, aim 0 degrees, carving 0 mm.
test flight     m ahead    m left    m away
as planned         -1.4       0.5       1.5
softer throw        1.3      -1.2       1.8
harder throw       -7.9      -1.5       8.1
Its worst test flight landed 8.1 m from the thrower (harder throw). That's a BAD MISS.

The PDF has 6 pages. Print them at actual size.
END

# Without the grass, this search would have a winner that skims the ground.
expect_report --speed 16 --spin 10 --tilt 16 --aim 6 --reach 20 --thickness 9 --seed 284 <<'END'
The search compared 1,312 shapes. A score is roughly the miss in metres.
generation  best score
         0       7.492
         2       7.124
         3       6.996
         4       6.141
         7       5.551
         9       5.462
        10       5.429
        12       5.353
        13       5.133
        17       5.117
        18       5.010
        19       4.946
        20       4.883
        25       4.873
        27       4.860
        29       4.846
        30       4.817
        31       4.803
        33       4.801
        34       4.794
        35       4.793
        37       4.783
        38       4.774
        40       4.769

From above, you stand at T and throw up the page. It lands at X.

                 ............
            ......          ..1....
         ....                     .....
       ...                            ...
      ..                                 ...
     2.                                    ..
     .                                       ..
    .                                         ..
    .                                           .
    ..                                           ..
     ..                                           .
      ..                                           .
       ..                                          ..
        ..3.                                        .
           ....                                     ..
              ......                                 .
                    ............4....................5
                                                     ...
                                                     . .
                                                     .6.
                                                     TX

    seconds   m ahead    m left      m up
T       0.0       0.0       0.0       1.8
1       1.0      11.6       7.2       2.0
2       2.0       8.8      14.7       4.6
3       3.0       4.0      13.2       3.8
4       4.0       2.2       6.4       0.5
5       5.0       2.1       0.2       1.1
6       6.0       0.3      -0.1       0.2
X       6.1       0.1       0.0       0.0

Throw: right-handed, 16 m/s, 10 turns a second, tilted 16 degrees, aimed 6 degrees up.
Wood: 9 mm plywood at 680 kg/m3, which weighs 136 g once it's carved.
Flight: 6.1 s in still air, 17.2 m out and 4.9 m up.
That's short of the 20 m reach that was asked for.
In simulation it landed 0.1 m from the thrower.

Allowed either way: wind 0 m/s, aim 0 degrees, carving 0 mm.
test flight     m ahead    m left    m away
as planned          0.1       0.0       0.1
softer throw        3.9       9.3      10.1
harder throw       -2.7       1.8       3.2
Its worst test flight landed 10.1 m from the thrower (softer throw). That's a BAD MISS.

The PDF has 6 pages. Print them at actual size.
END

# These hover, so several of the numbers on the map have nearly the same place.
expect_report --speed 17 --spin 12 --tilt 35 --thickness 4 --generations 0 --seed 89 <<'END'
The search compared 32 shapes. A score is roughly the miss in metres.
generation  best score
         0       2.997

From above, you stand at T and throw up the page. It lands at X.

    .4.5
      .3.6..
          ....7
             .2...
                ....
                  ....
                    ....
                     ..8.
                       ...
                        .1.
                         ..
                          ..
                           ..
                           ..
                           9..
                           . .
                          .  .
                         ..  ..
                         X    .
                              .
                              T

    seconds   m ahead    m left      m up
T       0.0       0.0       0.0       1.8
1       0.5       7.5       1.8       3.5
2       1.0      11.9       5.5       6.5
3       1.5      13.4       7.9       9.8
4       2.0      13.8       8.8      11.6
5       2.5      13.8       8.8      11.4
6       3.0      13.5       7.8       9.3
7       3.5      12.3       5.6       5.8
8       4.0       9.2       2.4       2.5
9       4.5       3.9       1.0       0.8
X       4.7       1.3       1.7       0.0

Throw: right-handed, 17 m/s, 12 turns a second, tilted 35 degrees, aimed 10 degrees up.
Wood: 4 mm plywood at 680 kg/m3, which weighs 48 g once it's carved.
Flight: 4.7 s in still air, 16.5 m out and 11.8 m up.
In simulation it landed 2.1 m from the thrower.

The PDF has 4 pages. Print them at actual size.
END

expect_report --speed 16 --spin 12 --tilt 35 --thickness 4 --generations 0 --seed 198 <<'END'
The search compared 32 shapes. A score is roughly the miss in metres.
generation  best score
         0       3.093

From above, you stand at T and throw up the page. It lands at X.

    .3.4
     .5....2
        ...6...
            .....
               ....
                  ...
                    ..7
                      .1.
                       ...
                        ...
                         ...
                          ...
                           ...
                           ...
                            . .
                            ..8
                             ..
                             .X
                             .
                             .
                             T

    seconds   m ahead    m left      m up
T       0.0       0.0       0.0       1.8
1       0.5       6.9       1.8       3.5
2       1.0      10.3       5.1       6.6
3       1.5      10.9       6.6       9.4
4       2.0      10.9       6.9      10.2
5       2.5      10.5       6.5       8.8
6       3.0       9.7       5.0       5.6
7       3.5       7.5       2.1       2.1
8       4.0       2.8      -0.2       0.2
X       4.1       1.7      -0.1       0.0

Throw: right-handed, 16 m/s, 12 turns a second, tilted 35 degrees, aimed 10 degrees up.
Wood: 4 mm plywood at 680 kg/m3, which weighs 46 g once it's carved.
Flight: 4.1 s in still air, 12.9 m out and 10.3 m up.
That's short of the 15 m reach that was asked for.
In simulation it landed 1.7 m from the thrower.

The PDF has 4 pages. Print them at actual size.
END
