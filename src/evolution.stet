// Breeds genomes by differential evolution. A `judge` gives each genome of a batch its score.
import random { Rng }
import ./score { Score }
import ./shape { Genome, Share, gene_count }

// A multiple of the number of lanes, so that a generation's flights fill them.
pub const population_size = 32

// A trial is drawn toward one of this many of the best.
const leader_count = 6

// The chance that each of a trial's genes differs from its parent's.
const crossover_chance = 0.9

pub data Candidate { genome: Genome, score: Score }

// `best_scores` has the best score of the random founders, and then of each generation.
pub data Outcome { winner: Candidate, best_scores: List<Score> }

pub fn evolve(seed: Int, generations: Size, judge: fn([Genome]) -> List<Score>) -> Outcome {
  claim result.best_scores.size == generations + 1
  claim every i in 0..generations { result.best_scores[i + 1] <= result.best_scores[i] }
  claim result.winner.score == result.best_scores[generations]

  var rng = random.new(seed), founders = List<Genome>()
  for _ in 0..population_size { founders.push(random_genome(edit rng)) }

  var population = paired(founders, judge(founders))
  var best_scores: List<Score> = [best(population).score]
  for done in 0..generations {
    invariant best_scores[done] == best(population).score
    invariant every i in 0..done { best_scores[i + 1] <= best_scores[i] }

    trials = breed(population, edit rng)
    population = survivors(population, paired(trials, judge(trials)))
    best_scores.push(best(population).score)
  }

  Outcome { winner: best(population), best_scores }
}

fn paired(genomes: [Genome], scores: [Score]) -> List<Candidate> {
  require scores.size == genomes.size

  List.filled_by(genomes.size, i => Candidate { genome: genomes[i], score: scores[i] })
}

fn best(population: [Candidate]) -> Candidate {
  require population.size > 0
  claim any candidate in population { identical(candidate, result) }
  claim every candidate in population { result.score <= candidate.score }

  population.min_by(candidate => candidate.score) else panic("a population isn't empty")
}

// Each trial replaces its parent, unless it's worse.
fn survivors(parents: [Candidate], trials: [Candidate]) -> List<Candidate> {
  require trials.size == parents.size
  claim result.size == parents.size
  claim every i, kept in result { identical(kept, parents[i]) or identical(kept, trials[i]) }

  // The better of the two is never thrown away.
  claim every i, kept in result {
    kept.score <= parents[i].score and kept.score <= trials[i].score
  }

  List.filled_by(parents.size, i => if trials[i].score <= parents[i].score {
    trials[i]
  } else {
    parents[i]
  })
}

fn random_genome(edit rng: Rng) -> Genome {
  var shares = [Share(0.0); gene_count]
  for i in 0..gene_count { shares[i] = rng.float() }
  Genome { shares }
}

// Makes a trial for each parent, by the scheme that's known as current-to-pbest/1/bin.
fn breed(population: [Candidate], edit rng: Rng) -> List<Genome> {
  require population.size >= leader_count

  ranked = population.sorted_by(candidate => candidate.score)
  var trials = List<Genome>()
  for parent in population {
    leader = ranked[rng.below(leader_count)]
    pair = rng.sample(population, 2)
    trials.push(trial(parent.genome, leader.genome, pair[0].genome, pair[1].genome, edit rng))
  }

  trials
}

// Moves the parent toward the leader, and along the difference between a and b.
fn trial(parent: Genome, leader: Genome, a: Genome, b: Genome, edit rng: Rng) -> Genome {
  weight = 0.4 + 0.5 * rng.float()
  always_crossed = rng.below(gene_count)
  var child = parent
  for i, own in parent.shares {
    if i != always_crossed and not rng.chance(crossover_chance) { continue }

    // A gene that would leave its range goes halfway to the end, so that genes don't pile up there.
    moved = own + weight * (leader.shares[i] - own + a.shares[i] - b.shares[i])
    child.shares[i] = if moved < 0.0 {
      own / 2.0
    } else if moved > 1.0 {
      (own + 1.0) / 2.0
    } else {
      moved
    }
  }

  child
}
