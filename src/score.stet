// Judges how well boomerangs come back. Nobody throws the same way twice, so each is also flown
// with a softer and a harder throw, which keeps a lucky fluke from winning.
import parallel
import ./body { Body }
import ./flight { Landing }
import ./shape { Genome, Plywood, Shape }
import ./throw { Throw }

// Roughly the miss, in millimetres, so lower is better.
pub type Score = Int where it >= 0

// The score of a shape that has a flight which didn't end.
pub const worst: Score = Int.max_value()

pub type Reach = F64 where 0.0 <= it <= 1000.0, "must be from 0 to 1000 metres"

// What the woodworker asks for. `reach` is how far out it should fly, at least.
pub data Brief { throw: Throw, plywood: Plywood, reach: Reach }

pub fn Brief.shape(self, genome: Genome) -> Shape { Shape(genome, @plywood, @throw.hand) }

pub const flights_per_shape = 3

// One of a brief's `throws`.
pub type ThrowIndex = Int where 0 <= it < flights_per_shape

pub fn Brief.throws(self) -> [Throw; flights_per_shape] {
  [@throw, @throw.varied(0.95, -3.0), @throw.varied(1.05, 3.0)]
}

// The score from the plain version's flights.
pub fn Brief.score_alone(self, shape: Shape) -> Score {
  body = Body(shape)
  landings = parallel.map(@throws(), throw => flight.fly(body, throw))
  score(landings[0], landings[1], landings[2], @reach)
}

const flawless = Landing { x: 0.0, y: 0.0, time: 0.0, reach: F32.infinity() }

// A shape's flights so far. Those that haven't ended count as flawless, so `least` is the lowest
// score that the shape could still get, and is its score once they've all ended.
pub type Scorecard {
  landings: [Landing?; flights_per_shape],
  pub readonly ended: Size,
  pub readonly least: Score,
}

pub fn Scorecard.new() -> Scorecard {
  Scorecard { landings: [flawless; flights_per_shape], ended: 0, least: 0 }
}

pub fn Scorecard.record(edit self, throw: ThrowIndex, landing: Landing?, reach: Reach) {
  @landings[throw] = landing
  @ended += 1
  @least = score(@landings[0], @landings[1], @landings[2], reach)
}

pub fn score(usual: Landing?, softer: Landing?, harder: Landing?, reach: Reach) -> Score {
  (some(main), some(soft), some(hard)) = (usual, softer, harder) else return worst
  miss = (2.0 * main.miss() + soft.miss() + hard.miss()) / 4.0
  shortfall = max(reach - main.reach, 0.0)
  millimetres = ((miss + shortfall / 2.0) * 1000.0).round()
  millimetres.to_int(0, worst) else panic("a step is only taken if its numbers are finite")
}
