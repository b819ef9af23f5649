import ./flight { fly }
import ./samples { any_body, any_genome, birch, smallest_board, usual_brief, usual_throw }
import ./shape { Hand }

test "each shape is scored by its own three flights" {
  hand = each(Hand.all)
  throw = Throw { ..usual_throw, speed: 20.0, hand }
  softer = Throw { ..throw, speed: 19.0, spin: 9.5, tilt: 17.0 }
  harder = Throw { ..throw, speed: 21.0, spin: 10.5, tilt: 23.0 }
  expected = [1, 2, 3].map(seed => {
    body = any_body(seed, hand)
    score([fly(body, throw), fly(body, softer), fly(body, harder)], 15.0)
  })

  brief = Brief { ..usual_brief, throw }
  expect [1, 2, 3].map(seed => brief.score_alone(any_genome(seed))) == expected
}

test "with every allowance, it's scored by nine flights in the wind" {
  (genome, hand) = (any_genome(1), each(Hand.all))
  throw = Throw { ..usual_throw, speed: 20.0, hand, wind: 2.0, wind_from: 30.0 }
  body = Body(Shape(genome, birch, hand))
  landings = [
    fly(body, throw),
    fly(body, Throw { ..throw, speed: 19.0, spin: 9.5, tilt: 17.0 }),
    fly(body, Throw { ..throw, speed: 21.0, spin: 10.5, tilt: 23.0 }),
    fly(body, Throw { ..throw, wind: 1.0 }),
    fly(body, Throw { ..throw, wind: 3.0 }),
    fly(body, Throw { ..throw, aim: 6.0 }),
    fly(body, Throw { ..throw, aim: 14.0 }),
    fly(Body(Shape(genome, birch, hand, miscut: -0.5)), throw),
    fly(Body(Shape(genome, birch, hand, miscut: 0.5)), throw),
  ]

  allowances = Allowances { gust: 1.0, aim: 4.0, carving: 0.5 }
  brief = Brief { ..usual_brief, throw, reach: 0.0, allowances }
  expect brief.landings_alone(genome) == landings

  misses = landings.map(landing => (landing else panic("it lands")).miss())
  expect F64(brief.score_alone(genome)).is_near((misses[0] + misses.sum()) * 100.0, 0.501)
}

test "with a board, what's flown is the smaller shape, and its miscarved copies are as small" (
  seed: Int,
) {
  genome = any_genome(seed)
  brief = Brief { ..usual_brief, allowances: Allowances { carving: 0.5 }, board: smallest_board }
  drawn = smallest_board.fit(Shape(genome, birch, :right))
  expect brief.shape(genome) == drawn

  landings = brief.landings_alone(genome)
  for (i, miscut) in [(0, 0.0), (3, -0.5), (4, 0.5)] {
    var carved = Shape(genome, birch, :right, miscut)
    if drawn.scale < 1.0 { carved.shrink(drawn.scale) }
    expect carved.outline() == drawn.outline()
    expect landings[i] == fly(Body(carved), usual_throw)
  }
}

test "a throw at the ends of the ranges can be varied" {
  utmost = Throw { ..usual_throw, speed: 100.0, spin: 50.0, tilt: 90.0 }
  expect utmost.varied(1.05, 3.0) == utmost
}
