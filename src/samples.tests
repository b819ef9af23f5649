// Inputs and measurements that several modules' tests share.
import random
import ./board { Board }
import ./body { Body }
import ./brief { Brief }
import ./design { Design }
import ./shape { Genome, Hand, Plywood, Point, Shape, Share, gene_count }
import ./throw { Throw }

pub const birch = Plywood { thickness: 6.0, density: 680.0 }
pub const smallest_board = Board { longer: 250, shorter: 150 }
pub const middling = Genome { shares: [Share(0.5); gene_count] }
pub const usual_throw = Throw { speed: 24.0, spin: 10.0, tilt: 20.0, aim: 10.0, hand: :right }
pub const usual_brief = Brief { throw: usual_throw, plywood: birch, reach: 15.0 }

// Half of the genes are at an end of their range, where a shape is likeliest to go wrong.
pub fn any_genome(seed: Int) -> Genome {
  var rng = random.new(seed), genome = middling
  for i in 0..gene_count {
    genome.shares[i] = if rng.chance(0.5) { F64(rng.below(2)) } else { rng.float() }
  }

  genome
}

// Most shapes are too big for it, as they seldom are for a generated board.
pub fn any_small_board(seed: Int) -> Board {
  var rng = random.new(seed)
  (a, b) = (250 + rng.below(200), 150 + rng.below(150))
  Board { longer: max(a, b), shorter: min(a, b) }
}

// Some of these pull out of their dive in the grass, some above it, and some too late.
pub fn any_dive(seed: Int, hand: Hand) -> Throw {
  var rng = random.new(seed)
  Throw { ..usual_throw, tilt: 50.0 + 40.0 * rng.float(), aim: -15.0 - 25.0 * rng.float(), hand }
}

pub fn usual_brief_for(hand: Hand, board: Board? = none) -> Brief {
  Brief { ..usual_brief, throw: Throw { ..usual_throw, hand }, board }
}

pub fn design_for(brief: Brief, genome: Genome = middling) -> Design {
  Design.flown(brief, genome) else panic("it lands")
}

pub fn any_body(seed: Int, hand: Hand) -> Body { Body(Shape(any_genome(seed), birch, hand)) }

pub fn polygon_area(corners: [Point]) -> F64 {
  var twice = 0.0
  for i, corner in corners { twice += corner.cross(corners[(i + 1) % corners.size]) }
  twice.abs() / 2.0
}
