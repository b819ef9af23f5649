#!/bin/sh
# Searches with a board. Each gives just this report on any number of cores.
set -e

later_pages() { sed '1,/^endstream/d; /^xref/,$d' "$1"; }

# Takes a board that has room to spare, and then the other options.
expect_report() {
  board=$1
  shift
  cat > expected.txt
  for cores in 1 3 8; do
    STET_CORES=$cores "$PROGRAM" mine.pdf --board "$board" "$@" > report.txt
    diff expected.txt report.txt
  done

  # The blank is on the first page, and the others are as they are with no board.
  sed '/^endstream/q' mine.pdf | grep -qF "($(grep '^Blank:' expected.txt))"
  "$PROGRAM" plain.pdf "$@" > plain.txt
  later_pages plain.pdf > plain_pages.txt
  later_pages mine.pdf | cmp - plain_pages.txt
}

expect_report 700x350 <<'END'
The search compared 1,312 shapes. A score is roughly the miss in metres.
generation  best score
         0       2.169
         2       1.576
         5       1.569
         6       1.478
         7       1.453
         9       1.164
        12       1.114
        20       1.088
        23       0.719
        40       0.719

From above, you stand at T and throw up the page. It lands at X.

                  ...........
             ......         ......
          ....                   .1..
        .2.                         ...
       ..                             ...
      ..                                ..
     ..                                   ..
     .                                     ..
    ..                                      .
    .                                        .
    ..                                       ..
     .                                        .
     ..                                       .
      3                                       ..
       ..                                      .
        ..                                     .
         ...                                   .
            ...                              ..TX
              .....                      ....
                  ...4..           .....5.
                       .............

    seconds   m ahead    m left      m up
T       0.0       0.0       0.0       1.8
1       0.5       9.8       4.2       3.8
2       1.0       8.8      12.5       5.4
3       1.5       2.2      13.3       5.5
4       2.0      -1.7       8.6       3.8
5       2.5      -1.5       2.4       1.0
X       2.7       0.0       0.0       0.0

Throw: right-handed, 24 m/s, 10 turns a second, tilted 20 degrees, aimed 10 degrees up.
Wood: 6 mm plywood at 680 kg/m3, which weighs 85 g once it's carved.
Blank: 392 x 214 mm, from a board of 700 x 350 mm.
Flight: 2.7 s in still air, 15.3 m out and 5.7 m up.
In simulation it landed 0.0 m from the thrower.

The PDF has 6 pages. Print them at actual size.
END

expect_report 400x3000 --hand left --thickness 4 --generations 0 --seed 3 <<'END'
The search compared 32 shapes. A score is roughly the miss in metres.
generation  best score
         0       4.109

From above, you stand at T and throw up the page. It lands at X.

                                       .........
                                   ....        ....
                                 ...              ...
                               ...                  ..
                              ..                     ..
                             ..                       1
       .......5             ..                        .
     ..4      ....          .                         .
    ..           ..         .                        .
    .             ..       ..                       ..
    .              ..      .                        .
    ..              ..     T                      ..
     .               X                           ..
      .                                         ..
      ..                                      ...
        ..                                  ...
         3.                               ...
          ...                           ...
             ...                    ..2.
                .....          ......
                    ............

    seconds   m ahead    m left      m up
T       0.0       0.0       0.0       1.8
1       1.0       5.2     -10.5       7.7
2       2.0      -5.1      -4.3       7.9
3       3.0      -3.5       7.2       2.3
4       4.0       3.9       8.3       7.4
5       5.0       4.0       5.4       7.2
X       6.0      -0.2       2.6       0.0

Throw: left-handed, 24 m/s, 10 turns a second, tilted 20 degrees, aimed 10 degrees up.
Wood: 4 mm plywood at 680 kg/m3, which weighs 58 g once it's carved.
Blank: 408 x 200 mm, from a board of 3000 x 400 mm.
Flight: 6.0 s in still air, 12.2 m out and 9.0 m up.
That's short of the 15 m reach that was asked for.
In simulation it landed 2.6 m from the thrower.

The PDF has 6 pages. Print them at actual size.
END

expect_report 1220x610 --wind 2 --gust 1 --aim-error 5 --carving-error 0.5 --reach 40 --paper letter --seed 2 <<'END'
The search compared 1,312 shapes. A score is roughly the miss in metres.
generation  best score
         0      15.911
         5      14.853
         6      14.557
         8      14.532
        11      14.403
        17      14.131
        26      13.891
        31      13.842
        32      13.820
        40      13.820

From above, you stand at T and throw up the page. It lands at X.

                 ...........
             .....         ....1
          ...                  ...
        2..                       ...
       ..                           ..
      ..                             ..
     ..                               ..
     .                                 .
    ..                                  .
    .                                   .
    .                                   ..
    ..                                   .
     .                                   .
     ..                                  .
      .3                                 TX
       ..                               ..
        ...                            ..
          ...                        .5.
            ....                   ...
               ......         ......
                    ...4.......

    seconds   m ahead    m left      m up
T       0.0       0.0       0.0       1.8
1       0.5       9.9       3.8       3.3
2       1.0       8.4      12.7       3.4
3       1.5      -0.3      13.3       2.7
4       2.0      -4.6       6.9       1.9
5       2.5      -2.6       1.3       0.9
X       2.8      -0.3       0.0       0.0

Throw: right-handed, 24 m/s, 10 turns a second, tilted 20 degrees, aimed 10 degrees up.
Wood: 6 mm plywood at 680 kg/m3, which weighs 73 g once it's carved.
Blank: 343 x 237 mm, from a board of 1220 x 610 mm.
Wind: 2 m/s, from 45 degrees to the left.
Flight: 2.8 s in that wind, 15.3 m out and 3.5 m up.
That's short of the 40 m reach that was asked for.
In simulation it landed 0.3 m from the thrower.

Allowed either way: wind 1 m/s, aim 5 degrees, carving 0.5 mm.
test flight     m ahead    m left    m away
as planned         -0.3       0.0       0.3
softer throw       -2.8       1.4       3.2
harder throw        1.2      -0.8       1.5
weaker wind         0.4       1.8       1.9
stronger wind      -1.8      -1.7       2.5
lower aim          -1.5       1.0       1.8
higher aim          1.5      -0.4       1.6
shallower cut      -0.1       0.0       0.1
deeper cut         -1.7       0.2       1.7
Its worst test flight landed 3.2 m from the thrower (softer throw).

The PDF has 6 pages. Print them at actual size.
END

# With no board, there's no blank in the report or the PDF. This gust has no arrow.
"$PROGRAM" mine.pdf --gust 1 --generations 5 --seed 2 > report.txt
[ "$(cksum < mine.pdf)" = '2104172217 83277' ]
diff - report.txt <<'END'
The search compared 192 shapes. A score is roughly the miss in metres.
generation  best score
         0       2.031
         2       1.718
         4       1.508
         5       1.508

From above, you stand at T and throw up the page. It lands at X.

                   ...........
              ......          ....1.
           ....                    ...
         2..                          ...
        ..                              ...
      ..                                  ..
     ..                                    ..
     .                                      ..
    ..                                        .
    .                                         ..
    .                                          .
    ..                                         ..
     .                                          .
     3.                                         .
      ..                                        .
       ...                                     .X
         ...                                 .. .
           ...                            ...   T
             ....                      ....
                 4.....           5.....
                      ............

    seconds   m ahead    m left      m up
T       0.0       0.0       0.0       1.8
1       0.5       9.5       4.4       3.9
2       1.0       8.3      12.2       6.1
3       1.5       2.5      13.4       6.9
4       2.0      -1.3       9.7       5.6
5       2.5      -1.7       4.5       2.6
X       2.9       1.2       0.2       0.0

Throw: right-handed, 24 m/s, 10 turns a second, tilted 20 degrees, aimed 10 degrees up.
Wood: 6 mm plywood at 680 kg/m3, which weighs 58 g once it's carved.
Wind: 0 m/s, from 45 degrees to the left.
Flight: 2.9 s in still air, 14.9 m out and 6.9 m up.
That's short of the 15 m reach that was asked for.
In simulation it landed 1.2 m from the thrower.

Allowed either way: wind 1 m/s, aim 0 degrees, carving 0 mm.
test flight     m ahead    m left    m away
as planned          1.2       0.2       1.2
softer throw        1.8       1.8       2.5
harder throw        0.0      -0.7       0.7
weaker wind         1.2       0.2       1.2
stronger wind      -1.1      -1.6       1.9
Its worst test flight landed 2.5 m from the thrower (softer throw).

The PDF has 4 pages. Print them at actual size.
END

# The usual winner is too big for these. What's bred for them fits, and still comes back.
for board in 350x200 250x150 3000x150 250x250; do
  "$PROGRAM" small.pdf --board $board > small.txt
  grep -q 'landed [01]\.[0-9] m from the thrower\.$' small.txt
  awk '/^Blank:/ { fits = $2 <= $10 && $4 <= $12 } END { exit !fits }' small.txt
done

# The ends of the ranges all give a design on the smallest board.
storm='--wind 20 --wind-from -180 --gust 10 --aim-error 20 --carving-error 1'
for wood in '--thickness 2 --density 100' '--thickness 25 --density 1500'; do
  for throw in '--speed 0 --spin 0' '--speed 100 --spin 0' '--speed 100 --spin 50'; do
    "$PROGRAM" edge.pdf --board 250x150 $wood $throw --generations 0 $storm > edge.txt
    grep -q '(Blank: ' edge.pdf
  done
done
