// Judges how well boomerangs come back, by where their test flights land.
part proofs/score

import ./flight { Landing }

// Roughly the miss, in millimetres, so lower is better.
pub type Score = Int where it >= 0

// The score of a shape that has a flight which didn't end.
pub const worst: Score = Int.max_value()

// How far out a flight has to get, for nothing to be added to its score.
pub type Reach = F64 where 0.0 <= it <= 1000.0, "must be from 0 to 1000 metres"

// How many test flights a shape gets.
pub type FlightCount = Int where 3 <= it <= 9

const flawless = Landing { x: 0.0, y: 0.0, time: 0.0, reach: F32.infinity() }

// A shape's flights so far. Those that haven't ended count as flawless, so `least` is the lowest
// score that the shape could still get, and is its score once they've all ended.
pub type Scorecard {
  pub readonly size: FlightCount,
  landings: List<Landing?>,
  has_ended: List<Bool>,
  pub readonly ended: Size,
  pub readonly least: Score,
}
  claim @landings.size == @size and @has_ended.size == @size
  claim @ended == @has_ended.count(has_ended => has_ended)

// Whether the flights that have ended are among these.
pub spec fn Scorecard.is_part_of(self, whole: [Landing?], reach: Reach) -> Bool {
  opaque

  claim if result { whole.size == @size }

  whole.size == @size and @least == score_of(@landings, reach) and every i in 0..@size {
    identical(@landings[i], if @has_ended[i] { whole[i] } else { some(flawless) })
  }
}

// A trial that's dropped for its `least` could never have won.
pub proof fn never_overstates(card: Scorecard, whole: [Landing?], reach: Reach) {
  require card.is_part_of(whole, reach)
  claim card.least <= score_of(whole, reach)
  claim if card.ended == card.size { card.least == score_of(whole, reach) }

  flawless_scores_no_more(card.landings, whole, reach)
}

pub fn Scorecard.new(size: FlightCount) -> Scorecard {
  claim result.size == size and result.ended == 0
  claim every whole: List<Landing?> {
    every reach: Reach { whole.size != size or result.is_part_of(whole, reach) }
  }

  landings = List.filled(size, some(flawless))
  prove every reach: Reach { score_of(landings, reach) == 0 } by {
    flawless_costs_nothing(landings, reach)
  }

  Scorecard { size, landings, has_ended: List.filled(size, false), ended: 0, least: 0 }
}

// `index` is the flight's place among the test flights.
pub fn Scorecard.record(edit self, index: Size, landing: Landing?, reach: Reach) {
  require index < @size
  claim every whole: List<Landing?> {
    if (old self).is_part_of(whole, reach) and identical(whole[index], landing) {
      @is_part_of(whole, reach)
    }
  }

  @landings[index] = landing
  @has_ended[index] = true
  @ended = @has_ended.count(has_ended => has_ended)
  @least = score(@landings, reach)
}

// In metres. This is further than any F32 can say.
type Distance = F64 where 0.0 <= it <= 1e40

fn distance(metres: F64) -> Distance { Distance.of(metres) else not_finite() }
fn not_finite() -> never { panic("a step is only taken if its numbers are finite") }

// The first landing is the planned flight's, which counts twice.
pub fn score(landings: [Landing?], reach: Reach) -> Score {
  claim result == score_of(landings, reach)

  planned = landings[0] else return worst
  var total = distance(planned.miss())
  for i, landing in landings {
    invariant total_miss(landings, i) is some(so_far) and identical(so_far, total)

    prove if landing is none { total_miss(landings, landings.size) is none } by {
      no_total_without(landings, i, landings.size)
    }

    total += distance((landing else return worst).miss())
  }

  miss = total / F64(landings.size + 1)
  shortfall = distance(max(reach - planned.reach, 0.0))
  ((miss + shortfall / 2.0) * 1000.0).round().to_int(0, worst) else not_finite()
}

// The score, for claims. It's the worst where `score` would panic, so that it always has a value.
pub spec fn score_of(landings: [Landing?], reach: Reach) -> Score {
  opaque

  total = total_miss(landings, landings.size) else return worst
  planned = landings[0] else return worst
  Faults.of(total, landings.size, planned, reach).weight()
}

// The planned flight's miss, plus those of the first `count` flights, if they all have one.
spec fn total_miss(landings: [Landing?], count: Int) -> F64? {
  if count <= 0 { return miss_at(landings, 0) }
  (try total_miss(landings, count - 1)) + (try miss_at(landings, count - 1))
}

spec fn miss_at(landings: [Landing?], index: Int) -> F64? {
  if not (0 <= index < landings.size) { return none }
  miss = (try landings[index]).miss()
  if 0.0 <= miss <= 1e40 { miss } else { none }
}

// The misses' total, how many went into it, and the shortfall in reach.
spec data Faults { total: F64, shares: F64, shortfall: F64 }

spec fn Faults.of(total: F64, flights: Int, planned: Landing, reach: Reach) -> Faults {
  Faults { total, shares: F64(flights + 1), shortfall: max(reach - planned.reach, 0.0) }
}

spec fn Faults.miss(self) -> F64 { @total / @shares }
spec fn Faults.millimetres(self) -> F64 { (@miss() + @shortfall / 2.0) * 1000.0 }

spec fn Faults.weight(self) -> Score {
  if 0.0 <= @shortfall <= 1e40 { @millimetres().round().to_int(0, worst) else worst } else { worst }
}
