// The search written plainly, as a model for the real one. It takes a generation at a time, and has
// `judge` score every trial in full. Only tests and scripts use it.
import random { Rng }
import ./evolution { Candidate, Outcome }
import ./score { Score }
import ./shape { Genome, Share, gene_count }

const population_size = 32
const leader_count = 6
const crossover_chance = 0.9

pub fn evolve(seed: Int, generations: Size, judge: fn(Genome) -> Score) -> Outcome {
  var rng = random.new(seed), population = List<Candidate>()
  for _ in 0..population_size {
    genome = random_genome(edit rng)
    population.push(Candidate { genome, score: judge(genome) })
  }

  var best_scores: List<Score> = [best(population).score]
  for _ in 0..generations {
    trials = breed(population, edit rng)
    for i, genome in trials {
      candidate = Candidate { genome, score: judge(genome) }
      if candidate.score <= population[i].score { population[i] = candidate }
    }

    best_scores.push(best(population).score)
  }

  Outcome { winner: best(population), best_scores }
}

fn best(population: [Candidate]) -> Candidate {
  population.min_by(candidate => candidate.score) else panic("a population isn't empty")
}

fn random_genome(edit rng: Rng) -> Genome {
  var shares = [Share(0.0); gene_count]
  for i in 0..gene_count { shares[i] = rng.float() }
  Genome { shares }
}

// Makes a trial for each parent, by the scheme that's known as current-to-pbest/1/bin.
fn breed(population: [Candidate], edit rng: Rng) -> List<Genome> {
  require population.size >= leader_count

  ranked = population.sorted_by(candidate => candidate.score)
  var trials = List<Genome>()
  for parent in population {
    leader = ranked[rng.below(leader_count)]
    pair = rng.sample(population, 2)
    trials.push(trial(parent.genome, leader.genome, pair[0].genome, pair[1].genome, edit rng))
  }

  trials
}

// Moves the parent toward the leader, and along the difference between a and b.
fn trial(parent: Genome, leader: Genome, a: Genome, b: Genome, edit rng: Rng) -> Genome {
  weight = 0.4 + 0.5 * rng.float()
  always_crossed = rng.below(gene_count)
  var child = parent
  for i, own in parent.shares {
    if i != always_crossed and not rng.chance(crossover_chance) { continue }

    // A gene that would leave its range goes halfway to the end, so that genes don't pile up there.
    moved = own + weight * (leader.shares[i] - own + a.shares[i] - b.shares[i])
    child.shares[i] = if moved < 0.0 {
      own / 2.0
    } else if moved > 1.0 {
      (own + 1.0) / 2.0
    } else {
      moved
    }
  }

  child
}
