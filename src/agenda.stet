// Says which flight a search should launch next, and takes the landings in any order. The outcome
// is that of giving every trial all of its flights, a generation at a time, but it comes sooner:
// - A trial is dropped as soon as its flights so far show that it can't beat its parent.
// - Lanes don't wait for a generation's last flight. Later generations are bred on the guess that
//   each open trial will lose, and when one wins, the trials that it affects are bred again.
import random { Rng }
import ./body { Body }
import ./brief { Brief }
import ./evolution {
  Candidate, Draw, Founders, Lineage, Outcome, Place, Population, Ranking, Recipe, population_size,
}
import ./flight { Landing }
import ./model
import ./odds { Odds, Trust }
import ./score { FlightCount, Score, Scorecard, worst }
import ./shape { Genome }
import ./test_flight { TestFlight }

// How many generations are under way at once.
const window_size = 3

// What a flight is worth beside one of the generation before, which holds up more of the search.
const discount = 0.4

// What a flight is worth while its trial's body is being worked out, since it would do that again.
const worth_without_body = 0.4

// Names a flight. `genome` tells it from the flights of trials that were bred on other guesses.
pub data Ticket { generation: Size, place: Place, genome: Genome, test: TestFlight }

// `body` is the one to fly, if one was kept from an earlier flight.
pub data Order { ticket: Ticket, body: Body? }

pub spec fn Order.has_own_body(self, brief: Brief) -> Bool {
  if @body is some(body) {
    identical(body, brief.body_for(@ticket.genome, @ticket.test))
  }
}

// A founder has no recipe. A trial's flights are launched in order. `body` is never a miscarved
// copy's, since each of those only flies once.
data Trial {
  recipe: Recipe?,
  genome: Genome,
  to_beat: Score,
  launched: Size,
  card: Scorecard,
  body: Body?,
}

fn Trial.new(
  recipe: Recipe?,
  genome: Genome,
  flights: FlightCount,
  to_beat: Score = worst,
) -> Trial {
  claim every brief: Brief {
    brief.test_flights().size != flights or result.is_sound(brief)
  }

  Trial { recipe, genome, to_beat, launched: 0, card: Scorecard(flights), body: none }
}

// All that it has kept came from its own genome.
spec fn Trial.is_sound(self, brief: Brief) -> Bool {
  @card.is_part_of(brief.landings(@genome), brief.reach)
    and if @body is some(body) { identical(body, brief.body(@genome)) }
}

fn Trial.has_lost(self) -> Bool { @card.least > @to_beat }
fn Trial.has_won(self) -> Bool { @card.ended == @card.size and not @has_lost() }
fn Trial.is_open(self) -> Bool { not @has_lost() and not @has_won() }

// Until it has won, it counts as having the worst score.
fn Trial.candidate(self) -> Candidate {
  Candidate { genome: @genome, score: if @has_won() { @card.least } else { worst } }
}

// Closing a trial early changes nothing: it has won just if its own score would have.
proof fn verdict_is_fair(trial: Trial, brief: Brief) {
  require trial.is_sound(brief), not trial.is_open()
  claim trial.has_won() == (brief.own_score(trial.genome) <= trial.to_beat)
  claim if trial.has_won() { trial.card.least == brief.own_score(trial.genome) }

  score.never_overstates(trial.card, brief.landings(trial.genome), brief.reach)
}

// Starts again, unless it's the same trial as before.
fn Trial.revise(edit self, genome: Genome, to_beat: Score) {
  claim identical(@genome, genome) and @to_beat == to_beat and identical(@recipe, old @recipe)
  claim every brief: Brief {
    if (old self).is_sound(brief) { @is_sound(brief) }
  }

  if genome.is_exactly(@genome) and to_beat == @to_beat { return }
  self = Trial(@recipe, genome, @card.size, to_beat)
}

// `ranked` is of the trials' parents.
data Generation { trials: List<Trial>, ranked: Ranking } where trials.size == population_size

spec fn Generation.is_sound(self, brief: Brief) -> Bool {
  every trial in @trials { trial.is_sound(brief) }
}

spec fn Generation.is_bred_from(self, parents: Population) -> Bool {
  every place, trial in @trials {
    trial.to_beat == parents[place].score
      and identical(trial.genome, model.trial(trial.recipe, place, parents))
  }
}

// Whether it has the recipes that a seed gives this generation.
spec fn Generation.is_drawn(self, seed: Int, generation: Int) -> Bool {
  every place, trial in @trials {
    identical(trial.recipe, model.recipe(seed, generation, place))
  }
}

spec fn Generation.has_recipes_of(self, other: Generation) -> Bool {
  every place, trial in @trials { identical(trial.recipe, other.trials[place].recipe) }
}

// Its trials have yet to be bred, and start as copies of `parents`.
fn Generation.new(
  recipes: [Recipe; population_size],
  parents: Population,
  flights: FlightCount,
) -> Generation {
  claim every brief: Brief {
    brief.test_flights().size != flights or result.is_sound(brief)
  }

  claim every place, trial in result.trials { identical(trial.recipe, some(recipes[place])) }

  trials =
    List.filled_by(population_size, place => Trial(recipes[place], parents[place].genome, flights))
  Generation { trials, ranked: evolution.places }
}

// Breeds its trials again. One that comes out the same keeps its flights.
fn Generation.breed(edit self, parents: Population) {
  claim @is_bred_from(parents) and @has_recipes_of(old self)
  claim every brief: Brief {
    if (old self).is_sound(brief) { @is_sound(brief) }
  }

  @ranked = evolution.ranking(parents)
  for place, edit trial in @trials {
    genome = if trial.recipe is some(recipe) {
      recipe.trial(place, parents, @ranked)
    } else {
      parents[place].genome
    }

    trial.revise(genome, parents[place].score)
  }
}

fn Generation.candidates(self) -> Population {
  claim every place, trial in @trials { identical(result[place], trial.candidate()) }

  var candidates = [@trials[0].candidate(); population_size]
  for place in 1..population_size { candidates[place] = @trials[place].candidate() }
  candidates
}

// `window` has the generations that follow the lineage. Its first is never a guess.
pub type Agenda {
  pub readonly brief: Brief,
  pub readonly seed: Int,
  pub readonly generations: Size,
  tests: List<TestFlight>,
  rng: Rng,
  left_to_draw: Size,
  lineage: Lineage,
  window: List<Generation>,
  odds: Odds,
}
  claim @tests == @brief.test_flights()

  // The founders and each generation are either done, under way or still to come.
  claim @lineage.best_scores.size + @window.size + @left_to_draw == @generations + 1
  claim @left_to_draw == 0 or not @window.is_empty()
  claim every generation in @window { generation.is_sound(@brief) }
  claim if @window.size > 0 { @window[0].is_bred_from(@lineage.population) }

  // All that it has done and drawn is what the plain search would have.
  claim identical(
    some(@lineage.population),
    model.survivors(@brief, @seed, @lineage.best_scores.size),
  )
  claim model.are_best_scores(@lineage.best_scores, @brief, @seed)
  claim every ahead, generation in @window {
    generation.is_drawn(@seed, @lineage.best_scores.size + ahead)
  }
  claim identical(some(@rng), model.rng_after(@seed, @generations - @left_to_draw))

  // Once the founders have been flown, each survivor has its own score.
  claim every survivor in @lineage.population {
    survivor.score
      == if @lineage.best_scores.is_empty() { worst } else { @brief.own_score(survivor.genome) }
  }

pub fn Agenda.new(brief: Brief, seed: Int, generations: Size) -> Agenda {
  Founders { population, rng } = Founders(seed)
  tests = brief.test_flights()
  trials = population.map(founder => Trial(none, founder.genome, tests.size))
  Agenda {
    brief,
    seed,
    generations,
    tests,
    rng,
    left_to_draw: generations,
    lineage: Lineage(population),
    window: [Generation { trials, ranked: evolution.places }],
    odds: Odds(tests.size),
  }
}

// This is none until the search is over.
pub fn Agenda.outcome(self) -> Outcome? {
  claim if result is some(outcome) { outcome.is_steady(@generations) }
  claim if result is some(outcome) { model.is_outcome(outcome, @brief, @seed, @generations) }
  claim if result is some(outcome) {
    outcome.winner.score == @brief.own_score(outcome.winner.genome)
  }

  if @window.is_empty() { @lineage.outcome() } else { none }
}

// Takes the flight that's most worth a lane, if any is waiting. A flight is only of use if its
// trial was bred from the right parents, and outlasts the flights that it has in the air.
pub fn Agenda.take_order(edit self) -> Order? {
  claim if result is some(order) { order.has_own_body(@brief) }

  var choice: (Size, Place)? = none, most_worth = F32(-1)
  var trust: Trust = [1.0; population_size], full_worth = F32(1)
  for ahead, generation in @window {
    if most_worth >= full_worth { break }

    (parents, leaders) = (trust, odds.leader_trust(trust, generation.ranked))
    for place, trial in generation.trials {
      bred_right = if trial.recipe is some(recipe) {
        parents[place] * parents[recipe.a] * parents[recipe.b] * leaders[recipe.leader_rank]
      } else {
        1.0
      }

      if trial.has_won() { trust[place] = bred_right }
      if not trial.is_open() { continue }

      trust[place] *= 1.0 - @odds.of_lasting(@tests.size, trial.card.ended)
      if trial.launched == @tests.size { continue }

      var worth = full_worth * bred_right * @odds.of_lasting(trial.launched, trial.card.ended)
      if trial.launched > 0 and trial.body is none { worth *= worth_without_body }
      if worth > most_worth { (choice, most_worth) = ((ahead, place), worth) }
    }

    full_worth *= discount
  }

  (ahead, place) = try choice
  @launch(ahead, place)
}

fn Agenda.launch(edit self, ahead: Size, place: Place) -> Order {
  claim result.has_own_body(@brief)

  generation = @lineage.best_scores.size + ahead
  edit trial = @window[ahead].trials[place]
  test = @tests[trial.launched]
  trial.launched += 1
  Order {
    ticket: Ticket { generation, place, genome: trial.genome, test },
    body: if test.is_miscarved() { none } else { trial.body },
  }
}

// Whether a flight still matters.
pub fn Agenda.wants(self, ticket: Ticket) -> Bool {
  ticket.generation >= @lineage.best_scores.size
    and @trial(ticket).genome.is_exactly(ticket.genome)
    and @trial(ticket).is_open()
}

fn Agenda.trial(self, ticket: Ticket) -> edit Trial {
  @window[ticket.generation - @lineage.best_scores.size].trials[ticket.place]
}

// Saves the trial's other flights from working out its body again.
pub fn Agenda.keep_body(edit self, ticket: Ticket, body: Body) {
  proved require identical(body, @brief.body_for(ticket.genome, ticket.test))

  if ticket.test.is_miscarved() { return }
  if @wants(ticket) and @trial(ticket).body is none { @trial(ticket).body = body }
}

pub fn Agenda.report(edit self, ticket: Ticket, landing: Landing?) {
  proved require identical(landing, @brief.landing(ticket.genome, ticket.test))

  if not @wants(ticket) { return }

  index = @tests.find(ticket.test) else panic("only the brief's own flights are launched")
  edit trial = @trial(ticket)
  trial.card.record(index, landing, @brief.reach)
  if trial.has_won() { breed(edit @window, @lineage.population) }

  while not @window.is_empty() and not @window[0].trials.any(first => first.is_open()) {
    @close_generation()
  }
}

// Moves the window's first generation into the lineage, and fills the window with new trials.
fn Agenda.close_generation(edit self) {
  proved require @window.size > 0 and every trial in @window[0].trials { not trial.is_open() }

  // Each trial replaces its parent just if it would have, had all of its flights been flown.
  claim every place, trial in (old @window)[0].trials {
    identical(
      @lineage.population[place],
      if @brief.own_score(trial.genome) <= (old @lineage.population)[place].score {
        Candidate { genome: trial.genome, score: @brief.own_score(trial.genome) }
      } else {
        (old @lineage.population)[place]
      },
    )
  }

  closed = @window.remove(0)
  prove every trial in closed.trials {
    trial.has_won() == (@brief.own_score(trial.genome) <= trial.to_beat)
      and if trial.has_won() { trial.card.least == @brief.own_score(trial.genome) }
  } by {
    verdict_is_fair(trial, @brief)
  }

  @lineage.select(closed.candidates())
  prove identical(
    some(@lineage.population),
    model.survivors(@brief, @seed, @lineage.best_scores.size),
  )
  prove model.are_best_scores(@lineage.best_scores, @brief, @seed)

  for trial in closed.trials {
    if trial.recipe is not none { @odds.learn(trial.card.ended - Int(trial.has_lost())) }
  }

  while @window.size < window_size and @left_to_draw > 0 {
    invariant every generation in @window { generation.is_sound(@brief) }
    invariant every ahead, generation in @window {
      generation.is_drawn(@seed, @lineage.best_scores.size + ahead)
    }

    invariant identical(some(@rng), model.rng_after(@seed, @generations - @left_to_draw))
    invariant @lineage.best_scores.size + @window.size + @left_to_draw == @generations + 1

    Draw { recipes, rng } = Draw(@rng)
    @window.push(Generation(recipes, @lineage.population, @tests.size))
    @rng = rng
    @left_to_draw -= 1
  }

  breed(edit @window, @lineage.population)
}

// Breeds each generation from the survivors of the one before, as far as they're known.
fn breed(edit window: [Generation], survivors: Population) {
  claim if window.size > 0 { window[0].is_bred_from(survivors) }
  claim every i, generation in window { generation.has_recipes_of((old window)[i]) }
  claim every brief: Brief {
    every i, generation in old window {
      if generation.is_sound(brief) { window[i].is_sound(brief) }
    }
  }

  var parents = survivors
  for ahead, edit generation in window {
    invariant if ahead == 0 {
      identical(parents, survivors)
    } else {
      window[0].is_bred_from(survivors)
    }

    generation.breed(parents)
    parents = evolution.survivors(parents, generation.candidates())
  }
}
