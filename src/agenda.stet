// Says which flight a search should launch next, and takes the landings in any order. The outcome
// is that of flying every trial three times, a generation at a time, but it comes sooner:
// - A trial is dropped as soon as its flights so far show that it can't beat its parent.
// - Lanes don't wait for a generation's last flight. Later generations are bred on the guess that
//   each open trial will lose, and when one wins, the trials that it affects are bred again.
import random { Rng }
import ./body { Body }
import ./evolution {
  Candidate, Lineage, Outcome, Place, Population, Ranking, Recipe, population_size,
}
import ./flight { Landing }
import ./odds { Odds, Trust }
import ./score { Brief, Score, Scorecard, ThrowIndex, flights_per_shape, worst }
import ./shape { Genome }

// How many generations are under way at once.
const window_size = 3

// What a flight is worth beside one of the generation before, which holds up more of the search.
const discount = 0.4

// What a flight is worth while its trial's body is being worked out, since it would do that again.
const worth_without_body = 0.4

// Names a flight. `genome` tells it from the flights of trials that were bred on other guesses.
pub data Ticket { generation: Size, place: Place, genome: Genome, throw: ThrowIndex }

// `body` is the genome's, if one was kept from an earlier flight.
pub data Order { ticket: Ticket, body: Body? }

pub spec fn Order.has_own_body(self, brief: Brief) -> Bool {
  if @body is some(body) { identical(body, brief.body(@ticket.genome)) }
}

// A founder has no recipe. A trial's throws are launched in order.
data Trial {
  recipe: Recipe?,
  genome: Genome,
  to_beat: Score = worst,
  launched: Size = 0,
  card: Scorecard = Scorecard(),
  body: Body? = none,
}

// All that it has kept came from its own genome.
spec fn Trial.is_sound(self, brief: Brief) -> Bool {
  if @body is some(body) { identical(body, brief.body(@genome)) }
}

fn Trial.has_lost(self) -> Bool { @card.least > @to_beat }
fn Trial.has_won(self) -> Bool { @card.ended() == flights_per_shape and not @has_lost() }
fn Trial.is_open(self) -> Bool { not @has_lost() and not @has_won() }

// Until it has won, it counts as having the worst score.
fn Trial.candidate(self) -> Candidate {
  Candidate { genome: @genome, score: if @has_won() { @card.least } else { worst } }
}

// Starts again, unless it's the same trial as before.
fn Trial.revise(edit self, genome: Genome, to_beat: Score) {
  if genome.is_exactly(@genome) and to_beat == @to_beat { return }
  self = Trial { recipe: @recipe, genome, to_beat }
}

// `ranked` is of the trials' parents.
data Generation { trials: List<Trial>, ranked: Ranking } where trials.size == population_size

fn Generation.candidates(self) -> Population {
  var candidates = [@trials[0].candidate(); population_size]
  for place in 1..population_size { candidates[place] = @trials[place].candidate() }
  candidates
}

// `window` has the generations that follow the lineage. Its first is never a guess.
pub type Agenda {
  pub readonly brief: Brief,
  pub readonly generations: Size,
  rng: Rng,
  left_to_draw: Size,
  lineage: Lineage,
  window: List<Generation>,
  odds: Odds,
}
  // The founders and each generation are either done, under way or still to come.
  claim @lineage.best_scores.size + @window.size + @left_to_draw == @generations + 1
  claim @left_to_draw == 0 or not @window.is_empty()
  claim every generation in @window {
    every trial in generation.trials { trial.is_sound(@brief) }
  }

pub fn Agenda.new(brief: Brief, seed: Int, generations: Size) -> Agenda {
  var rng = random.new(seed)
  lineage = Lineage.founded(edit rng)
  trials = lineage.population.map(founder => Trial { recipe: none, genome: founder.genome })
  Agenda {
    brief,
    generations,
    rng,
    left_to_draw: generations,
    lineage,
    window: [Generation { trials, ranked: evolution.places }],
    odds: Odds(),
  }
}

// This is none until the search is over.
pub fn Agenda.outcome(self) -> Outcome? {
  claim if result is some(outcome) { outcome.is_steady(@generations) }

  if @window.is_empty() { @lineage.outcome() } else { none }
}

// Takes the flight that's most worth a lane, if any is waiting. A flight is only of use if its
// trial was bred from the right parents, and outlasts the flights that it has in the air.
pub fn Agenda.take_order(edit self) -> Order? {
  claim if result is some(order) { order.has_own_body(@brief) }

  var choice: (Size, Place)? = none, most_worth = F32(-1)
  var trust: Trust = [1.0; population_size], full_worth = F32(1)
  for ahead, generation in @window {
    if most_worth >= full_worth { break }

    (parents, leaders) = (trust, odds.leader_trust(trust, generation.ranked))
    for place, trial in generation.trials {
      bred_right = if trial.recipe is some(recipe) {
        parents[place] * parents[recipe.a] * parents[recipe.b] * leaders[recipe.leader_rank]
      } else {
        1.0
      }

      if trial.has_won() { trust[place] = bred_right }
      if not trial.is_open() { continue }

      trust[place] *= 1.0 - @odds.of_lasting(flights_per_shape, trial.card.ended())
      if trial.launched == flights_per_shape { continue }

      var worth = full_worth * bred_right * @odds.of_lasting(trial.launched, trial.card.ended())
      if trial.launched > 0 and trial.body is none { worth *= worth_without_body }
      if worth > most_worth { (choice, most_worth) = ((ahead, place), worth) }
    }

    full_worth *= discount
  }

  (ahead, place) = try choice
  @launch(ahead, place)
}

fn Agenda.launch(edit self, ahead: Size, place: Place) -> Order {
  claim result.has_own_body(@brief)

  generation = @lineage.best_scores.size + ahead
  edit trial = @window[ahead].trials[place]
  ticket = Ticket { generation, place, genome: trial.genome, throw: trial.launched }
  trial.launched += 1
  Order { ticket, body: trial.body }
}

// Whether a flight still matters.
pub fn Agenda.wants(self, ticket: Ticket) -> Bool {
  ticket.generation >= @lineage.best_scores.size
    and @trial(ticket).genome.is_exactly(ticket.genome)
    and @trial(ticket).is_open()
}

fn Agenda.trial(self, ticket: Ticket) -> edit Trial {
  @window[ticket.generation - @lineage.best_scores.size].trials[ticket.place]
}

// Saves the trial's other flights from working out its body again.
pub fn Agenda.keep_body(edit self, ticket: Ticket, body: Body) {
  proved require identical(body, @brief.body(ticket.genome))

  if @wants(ticket) and @trial(ticket).body is none { @trial(ticket).body = body }
}

pub fn Agenda.report(edit self, ticket: Ticket, landing: Landing?) {
  proved require identical(landing, @brief.landing(ticket.genome, ticket.throw))

  if not @wants(ticket) { return }

  edit trial = @trial(ticket)
  trial.card.record(ticket.throw, landing, @brief.reach)
  if trial.has_won() { @breed() }

  while not @window.is_empty() and not @window[0].trials.any(first => first.is_open()) {
    @close_generation()
    @breed()
  }
}

// Moves the window's first generation into the lineage, and fills the window with trials that have
// yet to be bred.
fn Agenda.close_generation(edit self) {
  closed = @window.remove(0)
  @lineage.select(closed.candidates())
  for trial in closed.trials {
    if trial.recipe is not none { @odds.learn(trial.card.ended() - Int(trial.has_lost())) }
  }

  while @window.size < window_size and @left_to_draw > 0 {
    trials = @lineage.population.map(parent => Trial {
      recipe: Recipe.drawn(edit @rng),
      genome: parent.genome,
    })

    @window.push(Generation { trials, ranked: evolution.places })
    @left_to_draw -= 1
  }
}

// Breeds each generation from the survivors of the one before, as far as they're known.
fn Agenda.breed(edit self) {
  var parents = @lineage.population
  for edit generation in @window {
    generation.ranked = evolution.ranking(parents)
    for place, edit trial in generation.trials {
      recipe = trial.recipe else continue
      trial.revise(recipe.trial(place, parents, generation.ranked), parents[place].score)
    }

    parents = evolution.survivors(parents, generation.candidates())
  }
}
