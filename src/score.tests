import random

fn landed(x: F32, y: F32, reach: F32 = 20.0) -> Landing { Landing { x, y, time: 5.0, reach } }

const home = landed(0.0, 0.0)

expect score([home, home, home], 15.0) == 0
expect score([landed(3.0, -4.0), home, home], 15.0) == 2500
expect score([home, landed(3.0, -4.0), landed(0.0, 1.0)], 15.0) == 1500
expect score([home, none, home], 15.0) == worst

// With more flights, each has a smaller share, and only the planned one's reach counts.
expect score([landed(3.0, 0.0), home, home, home, landed(0.0, 6.0, reach: 6.0)], 15.0) == 2000
expect score([landed(0.0, 0.0, reach: 13.0), home, home, home, home], 15.0) == 1000
expect score([home, home, home, home, none], 15.0) == worst

// Dropping it at your feet isn't a return.
expect score([landed(0.0, 0.0, reach: 0.0), home, home], 15.0) == 7500

test "a scorecard rises to the score, whichever flight ends first" {
  landings: [Landing?; 3] = [landed(3.0, -4.0, reach: 13.0), landed(0.0, 1.0), landed(2.0, 0.0)]
  (order, expected) = each(([0, 1, 2], [3500, 3750, 4250]), ([2, 1, 0], [500, 750, 4250]))
  var card = Scorecard(3)
  for i, throw in order {
    card.record(throw, landings[throw], 15.0)
    expect card.ended == i + 1 and card.least == expected[i]
  }
}

test "a flight that's recorded twice doesn't stand in for another" {
  var card = Scorecard(3)
  for _ in 0..3 { card.record(1, landed(0.0, 1.0), 15.0) }
  expect card.ended == 1 and card.least == 250
}

// A trial that was dropped on too high a bound might have won.
test "a scorecard never overstates the score" (places: [[i16; 3]?; 9], reach: Reach, seed: Int) {
  size = each(3, 5, 7, 9)
  landings = places[..size].map(place => {
    [x, y, out] = try place
    some(landed(F32(x) / 300.0, F32(y) / 300.0, F32(out).abs() / 30.0))
  })

  whole = score(landings, reach)
  var card = Scorecard(size), rng = random.new(seed)
  for index in rng.sample(List.filled_by(size, i => i), size) {
    card.record(index, landings[index], reach)
    expect card.least <= whole
  }

  expect card.least == whole
}
