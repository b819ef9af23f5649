// Guesses how a trial will fare, from how recent ones did. The guesses only choose which flight is
// launched first, so a bad one costs time but changes no answer.
import ./evolution { Ranking, leader_count, population_size }
import ./score { FlightCount }

// `lasted[n]` counts the trials that still hadn't lost after n flights.
pub type Odds { lasted: List<Int> }

// It starts as if it had seen one trial fare in each way.
pub fn Odds.new(flights: FlightCount) -> Odds {
  Odds { lasted: List.filled_by(flights + 1, n => flights + 1 - n) }
}

// The counts are halved when they reach this, so that older trials fade.
const memory = 128

// Counts a trial that got through this many flights without losing. A winner gets through them all.
pub fn Odds.learn(edit self, flights: Size) {
  for n in 0..=flights { @lasted[n] += 1 }
  if @lasted[0] < memory { return }
  for edit count in @lasted { count = count.ceil_div(2) }
}

// The chance that a trial gets through `flights`, if it has got through `so_far`.
pub fn Odds.of_lasting(self, flights: Size, so_far: Size) -> F32 {
  F32(@lasted[flights]) / F32(@lasted[so_far])
}

// For each place in a population that has been guessed, the chance that the guess is right.
pub type Trust = [F32; population_size]

// The chance that each leader has been guessed right. It may be replaced, or it may be overtaken by
// a newcomer, which is taken to be as likely to get any rank from its parent's up.
pub fn leader_trust(trust: Trust, ranked: Ranking) -> [F32; leader_count] {
  var leaders = [F32(0); leader_count], newcomers_per_rank = F32(0)
  for rank, place in reverse ranked {
    if rank < leader_count {
      leaders[rank] = trust[place] / (1.0 + newcomers_per_rank * F32(rank + 1))
    }

    newcomers_per_rank += (1.0 - trust[place]) / F32(rank + 1)
  }

  leaders
}
