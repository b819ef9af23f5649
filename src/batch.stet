// Flies many boomerangs at once, one in each lane of a vector. Each lane has its own clock and step
// size, and can take the next boomerang as soon as its own has landed. The steps are flight.stet's,
// and have to give the very same bits, so keep the operations in the same order in both files.
import ./batch_motion { Bodies, States, at_rest, no_bodies, rates_of_change }
import ./body { Body }
import ./flight {
  Flight, Landing, Waypoint, error_weights, grass_height, longest_step, spin_error_time, tolerance,
  usual_max_tries,
}
import ./motion { State }
import ./rows { Lane, Row, Vectors, any_less, if_less, lane_count, splat, zero_vectors, zeros }
import ./throw { Throw }

// A lane that's flying has a number of tries left. An empty one counts as having ended.
pub type Progress = flying(u16) | ended(Landing?)

pub type Batch { bodies: Bodies, flights: Flights, pub readonly progress: [Progress; lane_count] }

pub fn Batch.new() -> Batch {
  Batch { bodies: no_bodies, flights: no_flights, progress: [:ended(none); lane_count] }
}

// How a lane's flight will end, or has ended.
pub spec fn Batch.fate(self, k: Lane) -> Landing? { @fate_after(k, uncounted: 0) }

// The same, while some tries that it has made are yet to be counted.
spec fn Batch.fate_after(self, k: Lane, uncounted: Int) -> Landing? {
  now = @flights.lane(k)
  match @progress[k] {
    :flying(_) if uncounted > 0 and now.is_down() => now.landing()
    :flying(tries_left) => flight.ending(@bodies.lane(k), now, tries_left - uncounted)
    :ended(landing) => landing
  }
}

// Starts a flight, in place of any that the lane had.
pub fn Batch.launch(
  edit self,
  k: Lane,
  body: Body,
  throw: Throw,
  max_tries: u16 = usual_max_tries,
) {
  claim identical(@fate(k), flight.fly(body, throw, max_tries))
  claim every other in 0..lane_count {
    other == k or identical(@fate(other), (old self).fate(other))
  }

  @bodies.set_lane(k, body)
  @flights.set_lane(k, Flight(body, throw))
  @progress[k] = :flying(max_tries)
}

// Flies on until a flight ends, but for no more than `most_tries`.
pub fn Batch.advance(edit self, most_tries: u16) {
  claim every k in 0..lane_count { identical(@fate(k), (old self).fate(k)) }

  tries = @try_steps(most_tries)
  for k in 0..lane_count { @count_tries(k, tries) }
}

// Tries steps until a flight is down or out of tries, and returns how many it tried.
simd fn Batch.try_steps(edit self, most_tries: u16) -> u16 {
  claim every k in 0..lane_count {
    identical(@fate_after(k, uncounted: result), (old self).fate(k))
  }

  // A lane that has ended is stepped too, but has no ground or grass, and nothing reads it.
  var limit = most_tries, ground = splat(-F32.infinity()), grass = splat(-F32.infinity())
  for k in 0..lane_count {
    invariant every lane in 0..k {
      if @progress[lane] is :flying(left) {
        limit <= left and ground.lanes[lane] == 0.0 and grass.lanes[lane] == grass_height
      }
    }

    :flying(tries_left) = @progress[k] else continue
    limit = min(limit, tries_left)
    ground.lanes[k] = 0.0
    grass.lanes[k] = grass_height
  }

  for done in 0..limit {
    invariant every k in 0..lane_count {
      identical(@fate_after(k, uncounted: done), (old self).fate(k))
    }

    invariant every k in 0..lane_count {
      if done > 0 and @progress[k] is :flying(_) { not @flights.lane(k).is_down() }
    }

    @flights.try_step(@bodies)
    lowest = if_less(zeros, @flights.state.velocity.z, grass, ground)
    if any_less(@flights.state.position.z, lowest) { return done + 1 }
  }

  limit
}

// Counts the tries that a lane has just made, which may end its flight.
fn Batch.count_tries(edit self, k: Lane, tries: u16) {
  :flying(tries_left) = @progress[k] else return
  @progress[k] = if tries > 0 and @flights.lane(k).is_down() {
    :ended(@flights.lane(k).landing())
  } else if tries >= tries_left {
    :ended(none)
  } else {
    :flying(tries_left - tries)
  }
}

// A Flight in each lane.
data Flights {
  wind: Vectors,
  state: States,
  rate: States,
  time: Row,
  step: Row,
  time_before: Row,
  position_before: Vectors,
  reach: Row,
}

const no_flights = Flights {
  wind: zero_vectors,
  state: at_rest,
  rate: at_rest,
  time: zeros,
  step: zeros,
  time_before: zeros,
  position_before: zero_vectors,
  reach: zeros,
}

fn Flights.lane(self, k: Lane) -> Flight {
  Flight {
    wind: @wind.lane(k),
    state: @state.lane(k),
    rate: @rate.lane(k),
    time: @time.lanes[k],
    step: @step.lanes[k],
    before: Waypoint { time: @time_before.lanes[k], position: @position_before.lane(k) },
    reach: @reach.lanes[k],
  }
}

fn Flights.set_lane(edit self, k: Lane, one: Flight) {
  claim identical(@lane(k), one)
  claim every other in 0..lane_count {
    other == k or identical(@lane(other), (old self).lane(other))
  }

  @wind.set_lane(k, one.wind)
  @state.set_lane(k, one.state)
  @rate.set_lane(k, one.rate)
  @time.lanes[k] = one.time
  @step.lanes[k] = one.step
  @time_before.lanes[k] = one.before.time
  @position_before.set_lane(k, one.before.position)
  @reach.lanes[k] = one.reach
}

inline fn Flights.try_step(edit self, bodies: Bodies) {
  claim every k in 0..lane_count {
    identical(@lane(k), (old self).lane(k).after_try(bodies.lane(k)))
  }

  Attempts { state, rate, error } = attempts(bodies, @wind, @state, @rate, @step)

  // A lane only moves on if its own error is small enough.
  limit = splat(1.0)
  Vectors { x, y, .. } = @state.position
  distance = (x * x + y * y).sqrt()
  @reach = if_less(error, limit, if_less(@reach, distance, distance, @reach), @reach)
  @time_before = if_less(error, limit, @time, @time_before)
  @position_before = Vectors.if_less(error, limit, @state.position, @position_before)
  @state = States.if_less(error, limit, state, @state)
  @rate = States.if_less(error, limit, rate, @rate)
  @time = if_less(error, limit, @time + @step, @time)
  @step = next_steps(@step, error)
}

data Attempts { state: States, rate: States, error: Row }

fn Attempts.lane(self, k: Lane) -> flight.Attempt {
  flight.Attempt { state: @state.lane(k), rate: @rate.lane(k), error: @error.lanes[k] }
}

inline fn attempts(
  bodies: Bodies,
  winds: Vectors,
  start: States,
  k1: States,
  step: Row,
) -> Attempts {
  claim every k in 0..lane_count {
    identical(
      result.lane(k),
      flight.attempt(bodies.lane(k), winds.lane(k), start.lane(k), k1.lane(k), step.lanes[k]),
    )
  }

  k2 = rates_of_change(bodies, winds, start + changes([k1], flight.to_stage_2, step))
  k3 = rates_of_change(bodies, winds, start + changes([k1, k2], flight.to_stage_3, step))
  k4 = rates_of_change(bodies, winds, start + changes([k1, k2, k3], flight.to_stage_4, step))
  k5 = rates_of_change(bodies, winds, start + changes([k1, k2, k3, k4], flight.to_stage_5, step))
  k6 = rates_of_change(
    bodies,
    winds,
    start + changes([k1, k2, k3, k4, k5], flight.to_stage_6, step),
  )
  state = start + changes([k1, k2, k3, k4, k5, k6], flight.to_result, step)
  rate = rates_of_change(bodies, winds, state)
  slip = changes([k1, k2, k3, k4, k5, k6, rate], error_weights, step)
  Attempts { state, rate, error: squared_errors(slip, bodies.mobility.zz) }
}

fn lane_of_each<n>(rates: [States; n], k: Lane) -> [State; n] {
  claim every i in 0..n { identical(result[i], rates[i].lane(k)) }

  var lanes = [rates[0].lane(k); n]
  for i in 0..n { lanes[i] = rates[i].lane(k) }
  lanes
}

inline fn changes<n>(rates: [States; n], weights: [F32; n], step: Row) -> States {
  claim every k in 0..lane_count {
    identical(result.lane(k), flight.change(lane_of_each(rates, k), weights, step.lanes[k]))
  }

  var total = rates[0].scale(step * weights[0])
  for i in 1..n {
    invariant every k in 0..lane_count {
      identical(
        total.lane(k),
        flight.change_by_first(i, lane_of_each(rates, k), weights, step.lanes[k]),
      )
    }

    total += rates[i].scale(step * weights[i])
  }

  total
}

inline fn squared_errors(slip: States, spin_mobility: Row) -> Row {
  claim every k in 0..lane_count {
    identical(result.lanes[k], flight.squared_error(slip.lane(k), spin_mobility.lanes[k]))
  }

  States { position, velocity, attitude, momentum } = slip
  turn = momentum.scale(spin_mobility * spin_error_time)
  total = position.dot(position)
    + velocity.dot(velocity)
    + attitude.w * attitude.w
    + attitude.axis.dot(attitude.axis)
    + turn.dot(turn)
  total / (tolerance * tolerance)
}

inline fn next_steps(step: Row, error: Row) -> Row {
  claim every k in 0..lane_count {
    identical(result.lanes[k], flight.next_step(step.lanes[k], error.lanes[k]))
  }

  ideal = splat(0.8) / error.sqrt().sqrt().sqrt()
  floored = if_less(splat(0.2), ideal, ideal, splat(0.2))
  scaled = step * if_less(floored, splat(4.0), floored, splat(4.0))
  if_less(scaled, splat(longest_step), scaled, splat(longest_step))
}
