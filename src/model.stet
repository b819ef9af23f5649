// What a search has to find, for claims. It takes a generation at a time and flies every flight,
// each alone. Generation 0 is the founders' own, in which they're flown as they are.
import random { Rng }
import ./brief { Brief }
import ./evolution {
  Candidate, Draw, Founders, Outcome, Place, Population, Recipe, population_size,
}
import ./score { Score }
import ./shape { Genome }

pub spec fn is_outcome(outcome: Outcome, brief: Brief, seed: Int, generations: Size) -> Bool {
  survivors(brief, seed, generations + 1) is some(last)
    and identical(outcome.winner, evolution.best(last))
    and outcome.best_scores.size == generations + 1
    and are_best_scores(outcome.best_scores, brief, seed)
}

pub spec fn are_best_scores(scores: [Score], brief: Brief, seed: Int) -> Bool {
  every i, score in scores {
    survivors(brief, seed, i + 1) is some(population) and score == evolution.best(population).score
  }
}

// The population once this many generations are done.
pub spec fn survivors(brief: Brief, seed: Int, done: Int) -> Population? {
  if done <= 0 { return founders(seed)?.population }
  next_population(brief, seed, done - 1, try survivors(brief, seed, done - 1))
}

pub spec fn next_population(
  brief: Brief,
  seed: Int,
  generation: Int,
  parents: Population,
) -> Population {
  opaque

  claim every place in 0..population_size {
    identical(
      result[place],
      fitter(brief, parents[place], trial(recipe(seed, generation, place), place, parents)),
    )
  }

  var next = parents
  for place in 0..population_size {
    next[place] =
      fitter(brief, parents[place], trial(recipe(seed, generation, place), place, parents))
  }

  next
}

// A trial replaces its parent, unless it's worse.
pub spec fn fitter(brief: Brief, parent: Candidate, genome: Genome) -> Candidate {
  score = brief.own_score(genome)
  if score <= parent.score { Candidate { genome, score } } else { parent }
}

pub spec fn trial(recipe: Recipe?, place: Place, parents: Population) -> Genome {
  if recipe is some(drawn) {
    drawn.trial(place, parents, evolution.ranking(parents))
  } else {
    parents[place].genome
  }
}

pub spec fn recipe(seed: Int, generation: Int, place: Place) -> Recipe? {
  if generation <= 0 { return none }
  (try draw(try rng_after(seed, generation - 1))).recipes[place]
}

// The random numbers that are left once a generation has been drawn.
pub spec fn rng_after(seed: Int, generation: Int) -> Rng? {
  if generation <= 0 { return founders(seed)?.rng }
  draw(try rng_after(seed, generation - 1))?.rng
}

// Drawing random numbers isn't proved to return. To a proof, these are none if it doesn't.
fn founders(seed: Int) -> Founders? { Founders(seed) }
fn draw(rng: Rng) -> Draw? { Draw(rng) }
