import ./plain_search
import ./samples { usual_brief }
import ./test_flight { Allowances }

// These stand in for flights, and take no time. In a bowl, most trials are close to their parents.
// On terraces many scores tie, in a fog some flights never end, and on a flat every trial wins.
type Field = bowl | terraces | fog | flat

fn Field.landing(self, genome: Genome, test: TestFlight) -> Landing? {
  miss = genome.shares[Int(test)..].sum(share => (share - 0.9).powi(2))
  if self == :fog and genome.shares[Int(test)] > 0.4 { return none }

  x = match self {
    :bowl | :fog => 1000.0 * miss
    :terraces => miss.floor()
    :flat => 1.0
  }

  reach = if self == :bowl { 20.0 * genome.shares[0] } else { 20.0 }
  Landing { x: F32(x), y: 0.0, time: 1.0, reach: F32(reach) }
}

fn Field.score(self, genome: Genome, allowances: Allowances = Allowances {}) -> Score {
  score.score(allowances.test_flights().map(test => @landing(genome, test)), 15.0)
}

// Works through an agenda with many flights in the air, which land in a random order. A flight
// that's no longer wanted may or may not be reported. Returns the outcome, and how many were flown.
fn Field.search(
  self,
  seed: Int,
  generations: Size,
  lanes: Int,
  allowances: Allowances = Allowances {},
) -> (Outcome?, Int) {
  var agenda = Agenda(Brief { ..usual_brief, allowances }, seed, generations)
  var rng = random.new(lanes)
  var flying = List<Order>(), flown = 0
  loop {
    while flying.size < lanes { flying.push(agenda.take_order() else break) }
    if flying.is_empty() { return (agenda.outcome(), flown) }

    ticket = flying.swap_remove(rng.below(flying.size)).ticket
    if agenda.wants(ticket) or rng.chance(0.5) {
      agenda.report(ticket, @landing(ticket.genome, ticket.test))
    }

    flown += 1
  }
}

test "any order of landings gives the plain outcome" (
  field: Field,
  seed: Int,
  rounds: u8,
  lanes: u8,
  has_allowance: [Bool; 3],
) {
  [gust, aim, carving] = has_allowance
  allowances = Allowances { gust: F64(Int(gust)), aim: F64(Int(aim)), carving: F64(Int(carving)) }
  generations = Int(rounds % 12)
  expected = plain_search.evolve(seed, generations, genome => field.score(genome, allowances))
  expect field.search(seed, generations, Int(lanes) + 1, allowances).0 == expected
}

test "a longer search gives the plain outcome, in one lane or in more than it can fill" {
  field = each(Field.all)
  expect field.search(1, 25, each(1, 64, 1000)).0
    == plain_search.evolve(1, 25, genome => field.score(genome))
}

test "a trial is only flown until it has lost" {
  (allowances, flights) = each((Allowances {}, 3), (Allowances { gust: 1.0, carving: 0.5 }, 7))
  expect Field.flat.search(1, 10, 1, allowances).1 == 11 * population_size * flights
  expect Field.bowl.search(1, 10, 1, allowances).1 < 11 * population_size * flights
  expect Field.fog.search(1, 10, lanes: 1).1 < 11 * population_size * 3
}

fn Field.outcome(self, seed: Int, generations: Size) -> Outcome {
  @search(seed, generations, lanes: 16).0 else panic("a search ends")
}

test "the search finds the bottom of a bowl" {
  outcome = Field.bowl.outcome(each(1..5), 60)
  expect outcome.best_scores[0] > 500_000
  expect outcome.winner.score < 1000
}

test "the winner is the best of all that were bred, with its own score" (seed: Int, rounds: u8) {
  var judged = List<Score>()
  generations = Int(rounds % 16)
  _ = plain_search.evolve(seed, generations, genome => {
    judged.push(Field.bowl.score(genome))
    Field.bowl.score(genome)
  })

  outcome = Field.bowl.outcome(seed, generations)
  expect outcome.best_scores.size == generations + 1
  expect outcome.winner.score == Field.bowl.score(outcome.winner.genome)
  for i, best in outcome.best_scores { expect judged[..population_size * (i + 1)].min() == best }
}

expect Field.bowl.outcome(1, 3) == Field.bowl.outcome(1, 3)
expect Field.bowl.outcome(1, 3) != Field.bowl.outcome(2, 3)

// Every score may tie.
expect Field.flat.outcome(1, 2).best_scores == [1000, 1000, 1000]

expect Agenda(usual_brief, 1, 0).outcome() is none
