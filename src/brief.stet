// What the woodworker asked for, and so the shape that a genome has and the flights that it gets.
import parallel
import ./board { Board }
import ./body { Body }
import ./flight { Landing }
import ./score { Reach, Score, score, score_of }
import ./shape { Genome, Plywood, Shape }
import ./test_flight { Allowances, TestFlight }
import ./throw { Throw }

// `reach` is how far out it should fly, at least.
pub data Brief {
  throw: Throw,
  plywood: Plywood,
  reach: Reach,
  allowances: Allowances = Allowances {},
  board: Board? = none,
}

// A shape is fitted to the board before it's ever flown, since a smaller one flies differently.
pub fn Brief.shape(self, genome: Genome, miscut: F64 = 0.0) -> Shape {
  shape = Shape(genome, @plywood, @throw.hand, miscut)
  if @board is some(board) { board.fit(shape) } else { shape }
}

pub fn Brief.body(self, genome: Genome) -> Body { Body(@shape(genome)) }

// Unlike `==`, this tells 0 from -0.
pub fn Brief.is_exactly(self, other: Brief) -> Bool {
  claim result == identical(self, other)

  @throw.hand == other.throw.hand and @board == other.board and @bits() == other.bits()
}

fn Brief.bits(self) -> [u64; 12] {
  Throw { speed, spin, tilt, aim, wind, wind_from, .. } = @throw
  Plywood { thickness, density } = @plywood
  [
    speed.bits(),
    spin.bits(),
    tilt.bits(),
    aim.bits(),
    wind.bits(),
    wind_from.bits(),
    thickness.bits(),
    density.bits(),
    @reach.bits(),
    @allowances.gust.bits(),
    @allowances.aim.bits(),
    @allowances.carving.bits(),
  ]
}

pub fn Brief.test_flights(self) -> List<TestFlight> { @allowances.test_flights() }

pub fn Brief.throw_for(self, test: TestFlight) -> Throw { test.throw(@throw, @allowances) }

// The body of a genome's own shape, or of its miscarved copy.
pub fn Brief.body_for(self, genome: Genome, test: TestFlight) -> Body {
  claim test.is_miscarved() or identical(result, @body(genome))

  if not test.is_miscarved() { return @body(genome) }
  Body(@shape(genome, test.miscut(@allowances)))
}

// Where one of a genome's test flights comes down, when it's flown alone.
pub spec fn Brief.landing(self, genome: Genome, test: TestFlight) -> Landing? {
  flight.fly(@body_for(genome, test), @throw_for(test))
}

pub spec fn Brief.landings(self, genome: Genome) -> [Landing?] {
  opaque

  claim result.size == @test_flights().size
  claim every i, test in @test_flights() { identical(result[i], @landing(genome, test)) }

  @test_flights().map(test => @landing(genome, test))
}

// What a genome's shape scores when all of its flights are flown, each alone.
pub spec fn Brief.own_score(self, genome: Genome) -> Score { score_of(@landings(genome), @reach) }

// Flies each test flight in the plain version.
pub fn Brief.landings_alone(self, genome: Genome) -> List<Landing?> {
  claim identical(result, @landings(genome))
  claim identical(result[0], flight.fly(@body(genome), @throw))

  parallel.map(@test_flights(), test => flight.fly(@body_for(genome, test), @throw_for(test)))
}

pub fn Brief.score_alone(self, genome: Genome) -> Score { score(@landings_alone(genome), @reach) }
