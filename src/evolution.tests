import ./plain_search

// A bowl whose bottom is where every gene is at 0.9.
fn bowl(genome: Genome) -> Score { Int(1e6 * genome.shares.sum(share => (share - 0.9).powi(2))) }

fn bowl_scores(genomes: [Genome]) -> List<Score> { genomes.map(bowl) }

test "it finds the bottom of a bowl" {
  outcome = evolve(each(1..5), 60, bowl_scores)
  expect outcome.best_scores[0] > 500_000
  expect outcome.winner.score < 1000
}

test "the winner is the best of all that were judged, with its own score" (seed: Int, rounds: u8) {
  var judged = List<Score>()
  generations = Int(rounds % 16)
  outcome = evolve(seed, generations, genomes => {
    judged.extend(bowl_scores(genomes))
    bowl_scores(genomes)
  })

  expect judged.size == population_size * (generations + 1)
  expect outcome.winner.score == bowl(outcome.winner.genome)
  for i, score in outcome.best_scores { expect judged[..population_size * (i + 1)].min() == score }
}

test "it has the plain search's outcome" (seed: Int, rounds: u8) {
  generations = Int(rounds % 16)
  expect evolve(seed, generations, bowl_scores) == plain_search.evolve(seed, generations, bowl)
}

expect evolve(1, 3, bowl_scores) == evolve(1, 3, bowl_scores)
expect evolve(1, 3, bowl_scores) != evolve(2, 3, bowl_scores)

// Every score may tie.
expect evolve(1, 2, genomes => genomes.map(_ => Score(7))).best_scores == [7, 7, 7]
