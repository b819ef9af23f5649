#!/bin/sh
# Searches in a wind, or with allowances. Each gives just this report on any number of cores, and the
# PDF's first page has its lines from "Throw:" to the worst flight.
set -e

expect_report() {
  cat > expected.txt
  for cores in 1 3 8; do
    STET_CORES=$cores "$PROGRAM" "$@" > report.txt
    diff expected.txt report.txt
  done

  sed -n '1,/^endstream/s/.* Tm (\(.*\)) Tj ET$/\1/p' mine.pdf | tr -d '\\' > first_page.txt
  sed -n '/^Throw:/,/^Its worst/p' expected.txt | grep . > wanted.txt
  if grep -vxFf first_page.txt wanted.txt; then echo "not on the first page: $*"; exit 1; fi
}

expect_report mine.pdf --wind 2 --wind-from 0 --gust 1 --aim-error 3 --carving-error 0.3 --generations 0 <<'END'
The search compared 32 shapes. A score is roughly the miss in metres.
generation  best score
         0       6.124

From above, you stand at T and throw up the page. It lands at X.

                ..........
           .....         ..1..
         ...                 ....
       ...                      ..
      2.                         ...
     ..                            ..
     .                              .
    ..                              ..
    .                                .
    .                                ..
    ..                                .
     .                                .
     ..                               T
      ..
       .3.
         ..
          ...
             ...
               ....
                  ....4.           .X
                        ............

    seconds   m ahead    m left      m up
T       0.0       0.0       0.0       1.8
1       0.5       9.5       4.6       3.9
2       1.0       6.6      13.4       5.4
3       1.5      -1.7      12.6       4.8
4       2.0      -6.1       6.5       2.5
X       2.4      -6.2       0.8       0.0

Throw: right-handed, 24 m/s, 10 turns a second, tilted 20 degrees, aimed 10 degrees up.
Wood: 6 mm plywood at 680 kg/m3, which weighs 83 g once it's carved.
Wind: 2 m/s, from 0 degrees to the left.
Flight: 2.4 s in that wind, 14.9 m out and 5.5 m up.
That's short of the 15 m reach that was asked for.
In simulation it landed 6.2 m from the thrower. That's a BAD MISS.

Allowed either way: wind 1 m/s, aim 3 degrees, carving 0.3 mm.
test flight     m ahead    m left    m away
as planned         -6.2       0.8       6.2
softer throw       -5.4       1.6       5.6
harder throw       -7.0       0.4       7.1
weaker wind        -3.9       1.0       4.0
stronger wind      -8.4       0.6       8.4
lower aim          -6.7       1.7       6.9
higher aim         -5.2      -0.5       5.2
shallower cut      -3.2      -0.7       3.3
deeper cut         -7.7       2.0       8.0
Its worst test flight landed 8.4 m from the thrower (stronger wind). That's a BAD MISS.

The PDF has 6 pages. Print them at actual size.
END

expect_report mine.pdf --wind 1 --wind-from -60 --gust 2.5 --generations 0 --seed 96 <<'END'
The search compared 32 shapes. A score is roughly the miss in metres.
generation  best score
         0       7.386

From above, you stand at T and throw up the page. It lands at X.

             ...........
          ....         .....
        ...                ....
      .1.                     ..
     ..                         ..
     .                           ..
    ..                            ..
    .                              ..
    .                               .
    .                               .
    ..                              .
     .                              ..
     ..                              T
      .
      ..
       .2                             .....4
        ..                        ...5.  ...
          ..                    X..    ...
           ....                    .....
              .....          ..3....
                  ............

    seconds   m ahead    m left      m up
T       0.0       0.0       0.0       1.8
1       1.0       6.9      11.2       7.6
2       2.0      -2.7      11.0       6.2
3       3.0      -5.8       1.9       0.4
4       4.0      -2.7      -2.3       4.1
5       5.0      -3.2       0.0       2.2
X       5.3      -4.1       1.6       0.0

Throw: right-handed, 24 m/s, 10 turns a second, tilted 20 degrees, aimed 10 degrees up.
Wood: 6 mm plywood at 680 kg/m3, which weighs 50 g once it's carved.
Wind: 1 m/s, from 60 degrees to the right.
Flight: 5.3 s in that wind, 13.2 m out and 8.2 m up.
That's short of the 15 m reach that was asked for.
In simulation it landed 4.4 m from the thrower.

Allowed either way: wind 2.5 m/s, aim 0 degrees, carving 0 mm.
test flight     m ahead    m left    m away
as planned         -4.1       1.6       4.4
softer throw       -2.9       3.5       4.5
harder throw       -7.3       2.3       7.7
weaker wind        -0.5      -2.2       2.3
stronger wind     -11.3      10.7      15.6
Its worst test flight landed 15.6 m from the thrower (stronger wind). That's a BAD MISS.

The PDF has 4 pages. Print them at actual size.
END

expect_report mine.pdf --hand left --aim -80 --aim-error 15 --wind 19 --gust 3 --paper letter --generations 0 <<'END'
The search compared 32 shapes. A score is roughly the miss in metres.
generation  best score
         0       7.708

From above, you stand at T and throw up the page. It lands at X.






             X .
                   .
                      .
                          .
                            .
                              .
                               .
                                .
                                 .
                                  .
                                  T






    seconds   m ahead    m left      m up
T       0.0       0.0       0.0       1.8
X       0.1       0.2       0.2       0.0

Throw: left-handed, 24 m/s, 10 turns a second, tilted 20 degrees, aimed -80 degrees up.
Wood: 6 mm plywood at 680 kg/m3, which weighs 108 g once it's carved.
Wind: 19 m/s, from 45 degrees to the right.
Flight: 0.1 s in that wind, 0.3 m out and 1.8 m up.
That's short of the 15 m reach that was asked for.
In simulation it landed 0.3 m from the thrower.

Allowed either way: wind 3 m/s, aim 15 degrees, carving 0 mm.
test flight     m ahead    m left    m away
as planned          0.2       0.2       0.3
softer throw        0.3       0.2       0.4
harder throw        0.2       0.2       0.3
weaker wind         0.2       0.2       0.3
stronger wind       0.2       0.2       0.3
lower aim          -0.1       0.2       0.2
higher aim          0.7       0.3       0.8
Its worst test flight landed 0.8 m from the thrower (higher aim).

The PDF has 8 pages. Print them at actual size.
END

expect_report mine.pdf --aim-error 3 <<'END'
The search compared 1,312 shapes. A score is roughly the miss in metres.
generation  best score
         0       2.094
         4       2.077
         5       2.057
        10       2.055
        11       1.899
        19       1.743
        20       1.594
        23       1.469
        25       1.407
        31       1.376
        40       1.376

From above, you stand at T and throw up the page. It lands at X.

                  ...........
             ......         ......
           ...                   .1..
         2.                         ...
       ..                             ...
      ..                                ..
     ..                                  ...
     .                                     ..
    ..                                      .
    .                                       ..
    ..                                       .
     .                                        .
     ..                                       .
      3.                                      .
       ..                                     ..
        ..                                     .
          ..                                   .
            ...                              .XT
              .....                       ....
                  .4.....           .5.....
                        .............

    seconds   m ahead    m left      m up
T       0.0       0.0       0.0       1.8
1       0.5       9.8       4.1       3.9
2       1.0       8.9      12.2       6.1
3       1.5       2.6      13.1       6.7
4       2.0      -1.2       8.9       5.2
5       2.5      -1.6       3.2       2.0
X       2.8      -0.1       0.1       0.0

Throw: right-handed, 24 m/s, 10 turns a second, tilted 20 degrees, aimed 10 degrees up.
Wood: 6 mm plywood at 680 kg/m3, which weighs 70 g once it's carved.
Flight: 2.8 s in still air, 15.1 m out and 6.8 m up.
In simulation it landed 0.2 m from the thrower.

Allowed either way: wind 0 m/s, aim 3 degrees, carving 0 mm.
test flight     m ahead    m left    m away
as planned         -0.1       0.1       0.2
softer throw        0.8       1.5       1.7
harder throw       -1.3      -0.7       1.5
lower aim          -1.1       1.4       1.8
higher aim          2.3      -1.7       2.9
Its worst test flight landed 2.9 m from the thrower (higher aim).

The PDF has 6 pages. Print them at actual size.
END

expect_report mine.pdf --thickness 3 --carving-error 0.9 --generations 0 --seed 1 <<'END'
The search compared 32 shapes. A score is roughly the miss in metres.
generation  best score
         0       9.945

From above, you stand at T and throw up the page. It lands at X.

                                             ...4.
                                           ...   ...
                                           5       ..
                                          ..        ..
                                          .          ..
          ...............                 ..          .
        ...             ....               .          .
      ...                  ....            .          .
     ..                       ..           .          .
    ..                         ...         ..         .
    1                            ..         .        .3
    ..                            ..        .        .
     .                             ..       6       .
     ..                             .       .     ..
      ...                           ..      .    ..
        ...                 X.       .      .  ...
          ....               ..      .     .....
             ......           ....   .  .....
                  .........     .......7.
                           ...2..     .
                                      T

    seconds   m ahead    m left      m up
T       0.0       0.0       0.0       1.8
1       1.0       6.5      11.0       6.0
2       2.0       0.9       2.6       7.6
3       3.0       6.8      -5.3       4.1
4       4.0      12.9      -3.5       7.5
5       5.0      11.8      -1.7       6.3
6       6.0       5.2      -2.2       2.4
7       7.0       1.3      -0.4       3.8
X       7.9       2.9       3.0       0.0

Throw: right-handed, 24 m/s, 10 turns a second, tilted 20 degrees, aimed 10 degrees up.
Wood: 3 mm plywood at 680 kg/m3, which weighs 33 g once it's carved.
Flight: 7.9 s in still air, 13.4 m out and 8.0 m up.
That's short of the 15 m reach that was asked for.
In simulation it landed 4.2 m from the thrower.

Allowed either way: wind 0 m/s, aim 0 degrees, carving 0.9 mm.
test flight     m ahead    m left    m away
as planned          2.9       3.0       4.2
softer throw        2.8       2.5       3.8
harder throw        3.2       3.2       4.5
shallower cut      20.5      21.5      29.7
deeper cut         -6.9      -4.8       8.4
Its worst test flight landed 29.7 m from the thrower (shallower cut). That's a BAD MISS.

The PDF has 6 pages. Print them at actual size.
END
