// Inputs and measurements that several modules' tests share.
import random
import ./shape { Genome, Plywood, Point, Share, gene_count }

pub const birch = Plywood { thickness: 6.0, density: 680.0 }
pub const middling = Genome { shares: [Share(0.5); gene_count] }

// Half of the genes are at an end of their range, where a shape is likeliest to go wrong.
pub fn any_genome(seed: Int) -> Genome {
  var rng = random.new(seed), genome = middling
  for i in 0..gene_count {
    genome.shares[i] = if rng.chance(0.5) { F64(rng.below(2)) } else { rng.float() }
  }

  genome
}

pub fn polygon_area(corners: [Point]) -> F64 {
  var twice = 0.0
  for i, corner in corners { twice += corner.cross(corners[(i + 1) % corners.size]) }
  twice.abs() / 2.0
}
