// The rules of differential evolution: how a trial is bred, and which candidates survive.
import random { Rng }
import ./score { Score, worst }
import ./shape { Genome, Share, gene_count }

pub const population_size = 32
pub type Place = Int where 0 <= it < population_size

pub const places = places_in_order()

fn places_in_order() -> [Place; population_size] {
  var all = [Place(0); population_size]
  for place in 0..population_size { all[place] = place }
  all
}

// A trial is drawn toward one of this many of the best.
pub const leader_count = 6

// The chance that each of a trial's genes differs from its parent's.
const crossover_chance = 0.9

pub data Candidate { genome: Genome, score: Score }
pub type Population = [Candidate; population_size]

// `best_scores` has the best score of the random founders, and then of each generation.
pub data Outcome { winner: Candidate, best_scores: List<Score> }

pub spec fn never_worsens(scores: [Score]) -> Bool {
  every i in 1..scores.size { scores[i] <= scores[i - 1] }
}

// There's a best score for the founders and for each generation. It never worsened, and the winner
// has the last one.
pub spec fn Outcome.is_steady(self, generations: Size) -> Bool {
  @best_scores.size == generations + 1
    and never_worsens(@best_scores)
    and @best_scores[generations] == @winner.score
}

// The survivors so far, and the best score of each generation that led to them.
pub type Lineage { pub readonly population: Population, pub readonly best_scores: List<Score> }
  claim never_worsens(@best_scores)
  claim if @best_scores.last() is some(last) { last == best(@population).score }

// A seed's first population, and the random numbers that are left for breeding it.
pub data Founders { population: Population, rng: Rng }

// They have the worst score until they've been flown, as the first generation's trials.
pub fn Founders.new(seed: Int) -> Founders {
  claim every founder in result.population { founder.score == worst }

  var rng = random.new(seed)
  var population = [Candidate { genome: random_genome(edit rng), score: worst }; population_size]
  for place in 1..population_size { population[place].genome = random_genome(edit rng) }
  Founders { population, rng }
}

pub fn Lineage.new(founders: Population) -> Lineage {
  Lineage { population: founders, best_scores: [] }
}

pub fn Lineage.select(edit self, trials: Population) {
  claim identical(@population, survivors(old @population, trials))
  claim best(@population).score <= best(old @population).score
  claim @best_scores == old @best_scores + [best(@population).score]

  @population = survivors(@population, trials)
  @best_scores.push(best(@population).score)
}

pub fn Lineage.outcome(self) -> Outcome {
  claim if @best_scores.size > 0 { result.is_steady(@best_scores.size - 1) }

  Outcome { winner: best(@population), best_scores: @best_scores }
}

pub fn best(population: Population) -> Candidate {
  claim any candidate in population { identical(candidate, result) }
  claim every candidate in population { result.score <= candidate.score }

  population.min_by(candidate => candidate.score) else panic("a population isn't empty")
}

// Each trial replaces its parent, unless it's worse.
pub fn survivors(parents: Population, trials: Population) -> Population {
  claim every i, kept in result {
    identical(kept, if trials[i].score <= parents[i].score { trials[i] } else { parents[i] })
  }

  // The better of the two is never thrown away.
  claim every i, kept in result {
    kept.score <= parents[i].score and kept.score <= trials[i].score
  }

  var next = trials
  for i, parent in parents {
    if parent.score < trials[i].score { next[i] = parent }
  }

  next
}

fn random_genome(edit rng: Rng) -> Genome {
  var shares = [Share(0.0); gene_count]
  for i in 0..gene_count { shares[i] = rng.float() }
  Genome { shares }
}

// The population's places, from the best score to the worst.
pub type Ranking = [Place; population_size]

pub fn ranking(population: Population) -> Ranking {
  var ranked = places
  ranked.sort_by(place => population[place].score)
  ranked
}

// The random choices that go into a trial. No score affects them, so they can be drawn in advance.
pub data Recipe {
  leader_rank: Place,
  a: Place,
  b: Place,
  weight: Share,
  is_crossed: [Bool; gene_count],
}

// A generation's recipes, and the random numbers that are left for the next.
pub data Draw { recipes: [Recipe; population_size], rng: Rng }

pub fn Draw.new(from: Rng) -> Draw {
  var rng = from
  var recipes = [Recipe.drawn(edit rng); population_size]
  for place in 1..population_size { recipes[place] = Recipe.drawn(edit rng) }
  Draw { recipes, rng }
}

fn Recipe.drawn(edit rng: Rng) -> Recipe {
  leader_rank = rng.below(leader_count)
  pair = rng.sample(places, 2)
  weight = 0.4 + 0.5 * rng.float()
  always_crossed = rng.below(gene_count)
  var is_crossed = [true; gene_count]
  for i in 0..gene_count {
    is_crossed[i] = i == always_crossed or rng.chance(crossover_chance)
  }

  Recipe { leader_rank, a: pair[0], b: pair[1], weight, is_crossed }
}

// Moves the parent at `place` toward the leader, and along the difference between a and b. The
// scheme is known as current-to-pbest/1/bin.
pub fn Recipe.trial(self, place: Place, population: Population, ranked: Ranking) -> Genome {
  claim never panics

  leader = population[ranked[@leader_rank]].genome
  (a, b) = (population[@a].genome, population[@b].genome)
  var child = population[place].genome
  for i, own in population[place].genome.shares {
    if not @is_crossed[i] { continue }

    // A gene that would leave its range goes halfway to the end, so that genes don't pile up there.
    moved = own + @weight * (leader.shares[i] - own + a.shares[i] - b.shares[i])
    child.shares[i] = if moved < 0.0 {
      own / 2.0
    } else if moved > 1.0 {
      (own + 1.0) / 2.0
    } else {
      moved
    }
  }

  child
}
