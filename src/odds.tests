test "the odds follow the latest trials, and never rule a win out" {
  var odds = Odds(3)
  for _ in 0..1000 { odds.learn(3) }
  expect odds.of_lasting(3, so_far: 0) > 0.9

  for _ in 0..1000 { odds.learn(1) }
  expect odds.of_lasting(1, so_far: 0) > 0.9
  expect 0.0 < odds.of_lasting(3, so_far: 1) < 0.1
  expect odds.of_lasting(2, so_far: 2) == 1.0
}

test "a doubtful place puts in doubt its own rank and those above it" {
  var ranked = evolution.places
  ranked.reverse()
  var trust = [F32(1); population_size]
  trust[ranked[2]] = 0.5
  leaders = leader_trust(trust, ranked)
  expect 1.0 > leaders[0] > leaders[1] > 0.5
  expect leaders[2..] == [0.5, 1.0, 1.0, 1.0]
}
