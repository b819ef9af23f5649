The search compared 32 shapes. A score is roughly the miss in metres.
generation  best score
         0       7.708

From above, you stand at T and throw up the page. It lands at X.






             X .
                   .
                      .
                          .
                            .
                              .
                               .
                                .
                                 .
                                  .
                                  T






    seconds   m ahead    m left      m up
T       0.0       0.0       0.0       1.8
X       0.1       0.2       0.2       0.0

Throw: left-handed, 24 m/s, 10 turns a second, tilted 20 degrees, aimed -80 degrees up.
Wood: 6 mm plywood at 680 kg/m3, which weighs 108 g once it's carved.
Wind: 19 m/s, from 45 degrees to the right.
Flight: 0.1 s in that wind, 0.3 m out and 1.8 m up.
That's short of the 15 m reach that was asked for.
In simulation it landed 0.3 m from the thrower.

Allowed either way: wind 3 m/s, aim 15 degrees, carving 0 mm.
test flight     m ahead    m left    m away
as planned          0.2       0.2       0.3
softer throw        0.3       0.2       0.4
harder throw        0.2       0.2       0.3
weaker wind         0.2       0.2       0.3
stronger wind       0.2       0.2       0.3
lower aim          -0.1       0.2       0.2
higher aim          0.7       0.3       0.8
Its worst test flight landed 0.8 m from the thrower (higher aim).

The PDF has 8 pages. Print them at actual size.
