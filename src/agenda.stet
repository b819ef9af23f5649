// Says which flight a search should launch next, and takes the landings in any order. The outcome
// is that of flying every trial three times, a generation at a time, but it comes sooner:
// - A trial is dropped as soon as its flights so far show that it can't beat its parent.
// - Lanes don't wait for a generation's last flight. Later generations are bred on the guess that
//   each open trial will lose, and when one wins, the trials that it affects are bred again.
import random { Rng }
import ./body { Body }
import ./evolution { Candidate, Lineage, Outcome, Place, Recipe, population_size }
import ./flight { Landing }
import ./score { Reach, Score, Scorecard, ThrowIndex, flights_per_shape, worst }
import ./shape { Genome }

// How many generations are under way at once.
const window_size = 4

// Names a flight. `draft` tells it from the flights of trials that were bred on other guesses.
pub data Ticket { generation: Size, place: Place, draft: Size, throw: ThrowIndex }

// `body` is the genome's, if one was kept from an earlier flight.
pub data Order { ticket: Ticket, genome: Genome, body: Body? }

// A founder has no recipe. A trial's throws are launched in order.
data Trial {
  recipe: Recipe?,
  genome: Genome,
  to_beat: Score = worst,
  draft: Size = 0,
  launched: Size = 0,
  card: Scorecard = Scorecard(),
  body: Body? = none,
}

fn Trial.has_lost(self) -> Bool { @card.least > @to_beat }
fn Trial.has_won(self) -> Bool { @card.ended == flights_per_shape and not @has_lost() }
fn Trial.is_open(self) -> Bool { not @has_lost() and not @has_won() }

// Until it has won, it counts as having the worst score.
fn Trial.candidate(self) -> Candidate {
  Candidate { genome: @genome, score: if @has_won() { @card.least } else { worst } }
}

// Starts again, unless it's the same trial as before.
fn Trial.revise(edit self, genome: Genome, to_beat: Score) {
  if genome == @genome and to_beat == @to_beat { return }
  self = Trial { recipe: @recipe, genome, to_beat, draft: @draft + 1 }
}

// `window` has the trials of the generations that follow the lineage. Its first is never a guess.
pub type Agenda {
  reach: Reach,
  rng: Rng,
  left_to_draw: Size,
  lineage: Lineage,
  window: List<List<Trial>>,
}

pub fn Agenda.new(seed: Int, generations: Size, reach: Reach) -> Agenda {
  var rng = random.new(seed), founders = List<Genome>()
  for _ in 0..population_size { founders.push(evolution.random_genome(edit rng)) }

  Agenda {
    reach,
    rng,
    left_to_draw: generations,
    lineage: Lineage(founders),
    window: [founders.map(genome => Trial { recipe: none, genome })],
  }
}

// This is none until the search is over.
pub fn Agenda.outcome(self) -> Outcome? {
  if @window.is_empty() { @lineage.outcome() } else { none }
}

// Takes the flight that's most worth a lane, if any is waiting.
pub fn Agenda.take_order(edit self) -> Order? {
  for in_the_air in 0..flights_per_shape {
    for ahead in 0..@window.size {
      place = @window[ahead].find_where(trial => {
        trial.is_open()
          and trial.launched < flights_per_shape
          and trial.launched - trial.card.ended == in_the_air
      }) else continue

      return @launch(ahead, place)
    }
  }

  none
}

fn Agenda.launch(edit self, ahead: Size, place: Place) -> Order {
  generation = @lineage.best_scores.size + ahead
  edit trial = @window[ahead][place]
  ticket = Ticket { generation, place, draft: trial.draft, throw: trial.launched }
  trial.launched += 1
  Order { ticket, genome: trial.genome, body: trial.body }
}

// Whether a flight still matters. Once it doesn't, it never will again.
pub fn Agenda.wants(self, ticket: Ticket) -> Bool {
  trials = @window.get(ticket.generation - @lineage.best_scores.size) else return false
  trials[ticket.place].draft == ticket.draft and trials[ticket.place].is_open()
}

fn Agenda.trial(self, ticket: Ticket) -> edit Trial {
  @window[ticket.generation - @lineage.best_scores.size][ticket.place]
}

// Saves the trial's other flights from working out its body again.
pub fn Agenda.keep_body(edit self, ticket: Ticket, body: Body) {
  if @wants(ticket) { @trial(ticket).body = body }
}

// Call this at most once for each order.
pub fn Agenda.report(edit self, ticket: Ticket, landing: Landing?) {
  if not @wants(ticket) { return }

  edit trial = @trial(ticket)
  trial.card.record(ticket.throw, landing, @reach)
  if trial.has_won() { @breed() }

  while not @window.is_empty() and not @window[0].any(first => first.is_open()) {
    @lineage.select(@window.remove(0).map(first => first.candidate()))
    @draw_recipes()
    @breed()
  }
}

// Fills the window with trials that have yet to be bred.
fn Agenda.draw_recipes(edit self) {
  while @window.size < window_size and @left_to_draw > 0 {
    var trials = List<Trial>()
    for parent in @lineage.population {
      trials.push(Trial { recipe: Recipe.drawn(edit @rng), genome: parent.genome })
    }

    @window.push(trials)
    @left_to_draw -= 1
  }
}

// Breeds each generation from the survivors of the one before, as far as they're known.
fn Agenda.breed(edit self) {
  var parents = @lineage.population
  for edit trials in @window {
    ranked = evolution.ranking(parents)
    for place in 0..population_size {
      recipe = trials[place].recipe else continue
      trials[place].revise(recipe.trial(place, parents, ranked), parents[place].score)
    }

    parents = evolution.survivors(parents, trials.map(trial => trial.candidate()))
  }
}
