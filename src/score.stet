// Judges how well boomerangs come back. Nobody throws the same way twice, so each is also flown
// with a softer and a harder throw, which keeps a lucky fluke from winning.
part proofs/score

import parallel
import ./body { Body }
import ./flight { Landing }
import ./shape { Genome, Plywood, Shape }
import ./throw { Throw }

// Roughly the miss, in millimetres, so lower is better.
pub type Score = Int where it >= 0

// The score of a shape that has a flight which didn't end.
pub const worst: Score = Int.max_value()

pub type Reach = F64 where 0.0 <= it <= 1000.0, "must be from 0 to 1000 metres"

// What the woodworker asks for. `reach` is how far out it should fly, at least.
pub data Brief { throw: Throw, plywood: Plywood, reach: Reach }

pub fn Brief.shape(self, genome: Genome) -> Shape { Shape(genome, @plywood, @throw.hand) }

pub fn Brief.body(self, genome: Genome) -> Body { Body(@shape(genome)) }

// Unlike `==`, this tells 0 from -0.
pub fn Brief.is_exactly(self, other: Brief) -> Bool {
  claim result == identical(self, other)

  @throw.hand == other.throw.hand and @bits() == other.bits()
}

fn Brief.bits(self) -> [u64; 9] {
  Throw { speed, spin, tilt, aim, wind, wind_from, .. } = @throw
  Plywood { thickness, density } = @plywood
  [
    speed.bits(),
    spin.bits(),
    tilt.bits(),
    aim.bits(),
    wind.bits(),
    wind_from.bits(),
    thickness.bits(),
    density.bits(),
    @reach.bits(),
  ]
}

pub const flights_per_shape = 3

// One of a brief's `throws`.
pub type ThrowIndex = Int where 0 <= it < flights_per_shape

pub fn Brief.throws(self) -> [Throw; flights_per_shape] {
  claim never panics

  [@throw, @throw.varied(0.95, -3.0), @throw.varied(1.05, 3.0)]
}

// Where a genome's own shape comes down with one of the throws, when it's flown alone.
pub spec fn Brief.landing(self, genome: Genome, throw: ThrowIndex) -> Landing? {
  flight.fly(@body(genome), @throws()[throw])
}

pub spec fn Brief.landings(self, genome: Genome) -> Landings {
  opaque

  claim every throw in 0..flights_per_shape { identical(result[throw], @landing(genome, throw)) }

  [@landing(genome, 0), @landing(genome, 1), @landing(genome, 2)]
}

// What a genome's shape scores when all of its flights are flown, each alone.
pub spec fn Brief.own_score(self, genome: Genome) -> Score { score_of(@landings(genome), @reach) }

// The score from the plain version's flights.
pub fn Brief.score_alone(self, shape: Shape) -> Score {
  body = Body(shape)
  landings = parallel.map(@throws(), throw => flight.fly(body, throw))
  score(landings[0], landings[1], landings[2], @reach)
}

// Where each of a brief's throws came down, if it did.
pub type Landings = [Landing?; flights_per_shape]

const flawless = Landing { x: 0.0, y: 0.0, time: 0.0, reach: F32.infinity() }

// A shape's flights so far. Those that haven't ended count as flawless, so `least` is the lowest
// score that the shape could still get, and is its score once they've all ended.
pub type Scorecard {
  landings: Landings,
  has_ended: [Bool; flights_per_shape],
  pub readonly least: Score,
}

pub fn Scorecard.ended(self) -> Size {
  Int(@has_ended[0]) + Int(@has_ended[1]) + Int(@has_ended[2])
}

// Whether the flights that have ended are among these.
pub spec fn Scorecard.is_part_of(self, whole: Landings, reach: Reach) -> Bool {
  opaque

  @least == score_of(@landings, reach) and every throw in 0..flights_per_shape {
    identical(@landings[throw], if @has_ended[throw] { whole[throw] } else { some(flawless) })
  }
}

// A trial that's dropped for its `least` could never have won.
pub proof fn never_overstates(card: Scorecard, whole: Landings, reach: Reach) {
  require card.is_part_of(whole, reach)
  claim card.least <= score_of(whole, reach)
  claim if card.ended() == flights_per_shape { card.least == score_of(whole, reach) }

  flawless_costs_nothing(reach)
  if card.landings is [some(a), some(b), some(c)] and whole is [some(x), some(y), some(z)] {
    more_weighs_more(Faults.of(a, b, c, reach), Faults.of(x, y, z, reach))
  }
}

pub fn Scorecard.new() -> Scorecard {
  claim result.ended() == 0
  claim every whole: Landings {
    every reach: Reach { result.is_part_of(whole, reach) }
  }

  prove every reach: Reach { score_of([some(flawless); 3], reach) == 0 } by {
    flawless_costs_nothing(reach)
  }

  Scorecard {
    landings: [flawless; flights_per_shape],
    has_ended: [false; flights_per_shape],
    least: 0,
  }
}

pub fn Scorecard.record(edit self, throw: ThrowIndex, landing: Landing?, reach: Reach) {
  claim every whole: Landings {
    if (old self).is_part_of(whole, reach) and identical(whole[throw], landing) {
      @is_part_of(whole, reach)
    }
  }

  @landings[throw] = landing
  @has_ended[throw] = true
  @least = score(@landings[0], @landings[1], @landings[2], reach)
}

// In metres. This is further than any F32 can say.
type Distance = F64 where 0.0 <= it <= 1e40

fn distance(metres: F64) -> Distance { Distance.of(metres) else not_finite() }
fn not_finite() -> never { panic("a step is only taken if its numbers are finite") }

pub fn score(usual: Landing?, softer: Landing?, harder: Landing?, reach: Reach) -> Score {
  claim result == score_of([usual, softer, harder], reach)

  (some(main), some(soft), some(hard)) = (usual, softer, harder) else return worst
  miss = (2.0 * distance(main.miss()) + distance(soft.miss()) + distance(hard.miss())) / 4.0
  shortfall = distance(max(reach - main.reach, 0.0))
  ((miss + shortfall / 2.0) * 1000.0).round().to_int(0, worst) else not_finite()
}

// The score, for claims. It's the worst where `score` would panic, so that it always has a value.
pub spec fn score_of(landings: Landings, reach: Reach) -> Score {
  opaque

  [some(main), some(soft), some(hard)] = landings else return worst
  Faults.of(main, soft, hard, reach).weight()
}

// Each throw's miss, and the shortfall in reach.
spec data Faults { main: F64, soft: F64, hard: F64, shortfall: F64 }

spec fn Faults.of(main: Landing, soft: Landing, hard: Landing, reach: Reach) -> Faults {
  Faults {
    main: main.miss(),
    soft: soft.miss(),
    hard: hard.miss(),
    shortfall: max(reach - main.reach, 0.0),
  }
}

spec fn Faults.are_distances(self) -> Bool {
  0.0 <= @main <= 1e40
    and 0.0 <= @soft <= 1e40
    and 0.0 <= @hard <= 1e40
    and 0.0 <= @shortfall <= 1e40
}

spec fn Faults.miss(self) -> F64 { (2.0 * @main + @soft + @hard) / 4.0 }
spec fn Faults.millimetres(self) -> F64 { (@miss() + @shortfall / 2.0) * 1000.0 }

spec fn Faults.weight(self) -> Score {
  if @are_distances() { @millimetres().round().to_int(0, worst) else worst } else { worst }
}
