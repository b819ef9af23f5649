// Flies many boomerangs at once, one in each lane of a vector. Each lane has its own clock and step
// size, and takes the next boomerang as soon as its own has landed. The steps are flight.stet's,
// and have to give the very same bits, so keep the operations in the same order in both files.
import ./batch_motion { Bodies, States, at_rest, no_bodies, rates_of_change }
import ./body { Body }
import ./flight {
  Flight, Landing, Waypoint, error_weights, longest_step, spin_error_time, tolerance,
  usual_max_tries,
}
import ./motion { State }
import ./rows { Lane, Row, Vectors, if_less, lane_count, splat, zero_vectors, zeros }
import ./throw { Throw }

pub fn fly_all(bodies: [Body], throw: Throw, max_tries: u16 = usual_max_tries) -> List<Landing?> {
  claim result.size == bodies.size
  claim every i, body in bodies { identical(result[i], flight.fly(body, throw, max_tries)) }
  tested claim same as flight.fly_each

  if max_tries == 0 { return List.filled(bodies.size, none) }

  var batch = Batch {}
  while batch.landings.size < bodies.size or batch.jobs.any(job => job is not none) {
    invariant batch.is_faithful(bodies, throw, max_tries, lane_count)

    for k in 0..lane_count {
      invariant batch.is_faithful(bodies, throw, max_tries, lane_count)

      batch.launch_if_free(k, bodies, throw, max_tries)
    }

    // A lane with no job is stepped too, but nothing reads it.
    batch.flights.try_step(batch.bodies)
    for k in 0..lane_count {
      invariant batch.is_faithful(bodies, throw, max_tries, k)

      batch.settle(k)
    }
  }

  batch.landings
}

// Which body a lane is flying.
data Job { index: Size, tries_left: Int }

// `landings` has a place for each body that has been launched.
data Batch {
  bodies: Bodies = no_bodies,
  flights: Flights = no_flights,
  jobs: [Job?; lane_count] = [none; lane_count],
  landings: List<Landing?> = [],
}

fn Batch.launch_if_free(edit self, k: Lane, bodies: [Body], throw: Throw, max_tries: u16) {
  proved require max_tries > 0, @is_faithful(bodies, throw, max_tries, lane_count)
  claim @is_faithful(bodies, throw, max_tries, lane_count)

  index = @landings.size
  if @jobs[k] is not none or index == bodies.size { return }

  @bodies.set_lane(k, bodies[index])
  @flights.set_lane(k, Flight(bodies[index], throw))
  @jobs[k] = Job { index, tries_left: max_tries }
  @landings.push(none)
}

// Counts the try that a lane has just made, and frees the lane if that ended its flight.
fn Batch.settle(edit self, k: Lane) {
  Job { index, tries_left } = @jobs[k] else return
  is_down = @flights.state.position.z.lanes[k] < 0.0
  if is_down or tries_left == 1 {
    @landings[index] = if is_down { @flights.lane(k).landing() } else { none }
    @jobs[k] = none
  } else {
    @jobs[k] = Job { index, tries_left: tries_left - 1 }
  }
}

// Each body that has been launched either has the landing that it would have alone, or is in a lane
// and on course for it. The lanes from `settled` on have made a try that isn't counted yet.
spec fn Batch.is_faithful(
  self,
  bodies: [Body],
  throw: Throw,
  max_tries: u16,
  settled: Int,
) -> Bool {
  @landings.size <= bodies.size
    and every i, landing in @landings {
      identical(landing, alone(bodies[i], throw, max_tries)) or @is_flying(i)
    }
    and every k in 0..lane_count {
      if @jobs[k] is some(job) {
        job.index < @landings.size
          and job.tries_left > 0
          and identical(@bodies.lane(k), bodies[job.index])
          and identical(
            course(bodies[job.index], @flights.lane(k), job.tries_left, k < settled),
            alone(bodies[job.index], throw, max_tries),
          )
      }
    }
}

spec fn Batch.is_flying(self, index: Int) -> Bool {
  any k in 0..lane_count { @jobs[k] is some(job) and job.index == index }
}

spec fn alone(body: Body, throw: Throw, max_tries: u16) -> Landing? {
  flight.ending(body, Flight(body, throw), max_tries)
}

spec fn course(body: Body, now: Flight, tries_left: Int, is_settled: Bool) -> Landing? {
  if is_settled { return flight.ending(body, now, tries_left) }
  if now.is_down() { now.landing() } else { flight.ending(body, now, tries_left - 1) }
}

// A Flight in each lane.
data Flights {
  state: States,
  rate: States,
  time: Row,
  step: Row,
  time_before: Row,
  position_before: Vectors,
  reach: Row,
}

const no_flights = Flights {
  state: at_rest,
  rate: at_rest,
  time: zeros,
  step: zeros,
  time_before: zeros,
  position_before: zero_vectors,
  reach: zeros,
}

fn Flights.lane(self, k: Lane) -> Flight {
  Flight {
    state: @state.lane(k),
    rate: @rate.lane(k),
    time: @time.lanes[k],
    step: @step.lanes[k],
    before: Waypoint { time: @time_before.lanes[k], position: @position_before.lane(k) },
    reach: @reach.lanes[k],
  }
}

fn Flights.set_lane(edit self, k: Lane, one: Flight) {
  claim identical(@lane(k), one)
  claim every other in 0..lane_count {
    other == k or identical(@lane(other), (old self).lane(other))
  }

  @state.set_lane(k, one.state)
  @rate.set_lane(k, one.rate)
  @time.lanes[k] = one.time
  @step.lanes[k] = one.step
  @time_before.lanes[k] = one.before.time
  @position_before.set_lane(k, one.before.position)
  @reach.lanes[k] = one.reach
}

simd fn Flights.try_step(edit self, bodies: Bodies) {
  claim every k in 0..lane_count {
    identical(@lane(k), (old self).lane(k).after_try(bodies.lane(k)))
  }

  Attempts { state, rate, error } = attempts(bodies, @state, @rate, @step)

  // A lane only moves on if its own error is small enough.
  limit = splat(1.0)
  Vectors { x, y, .. } = @state.position
  distance = (x * x + y * y).sqrt()
  @reach = if_less(error, limit, if_less(@reach, distance, distance, @reach), @reach)
  @time_before = if_less(error, limit, @time, @time_before)
  @position_before = Vectors.if_less(error, limit, @state.position, @position_before)
  @state = States.if_less(error, limit, state, @state)
  @rate = States.if_less(error, limit, rate, @rate)
  @time = if_less(error, limit, @time + @step, @time)
  @step = next_steps(@step, error)
}

data Attempts { state: States, rate: States, error: Row }

fn Attempts.lane(self, k: Lane) -> flight.Attempt {
  flight.Attempt { state: @state.lane(k), rate: @rate.lane(k), error: @error.lanes[k] }
}

inline fn attempts(bodies: Bodies, start: States, k1: States, step: Row) -> Attempts {
  claim every k in 0..lane_count {
    identical(
      result.lane(k),
      flight.attempt(bodies.lane(k), start.lane(k), k1.lane(k), step.lanes[k]),
    )
  }

  k2 = rates_of_change(bodies, start + changes([k1], flight.to_stage_2, step))
  k3 = rates_of_change(bodies, start + changes([k1, k2], flight.to_stage_3, step))
  k4 = rates_of_change(bodies, start + changes([k1, k2, k3], flight.to_stage_4, step))
  k5 = rates_of_change(bodies, start + changes([k1, k2, k3, k4], flight.to_stage_5, step))
  k6 = rates_of_change(bodies, start + changes([k1, k2, k3, k4, k5], flight.to_stage_6, step))
  state = start + changes([k1, k2, k3, k4, k5, k6], flight.to_result, step)
  rate = rates_of_change(bodies, state)
  slip = changes([k1, k2, k3, k4, k5, k6, rate], error_weights, step)
  Attempts { state, rate, error: squared_errors(slip, bodies.mobility.zz) }
}

fn lane_of_each<n>(rates: [States; n], k: Lane) -> [State; n] {
  claim every i in 0..n { identical(result[i], rates[i].lane(k)) }

  var lanes = [rates[0].lane(k); n]
  for i in 0..n { lanes[i] = rates[i].lane(k) }
  lanes
}

inline fn changes<n>(rates: [States; n], weights: [F32; n], step: Row) -> States {
  claim every k in 0..lane_count {
    identical(result.lane(k), flight.change(lane_of_each(rates, k), weights, step.lanes[k]))
  }

  var total = rates[0].scale(step * weights[0])
  for i in 1..n {
    invariant every k in 0..lane_count {
      identical(
        total.lane(k),
        flight.change_by_first(i, lane_of_each(rates, k), weights, step.lanes[k]),
      )
    }

    total += rates[i].scale(step * weights[i])
  }

  total
}

inline fn squared_errors(slip: States, spin_mobility: Row) -> Row {
  claim every k in 0..lane_count {
    identical(result.lanes[k], flight.squared_error(slip.lane(k), spin_mobility.lanes[k]))
  }

  States { position, velocity, attitude, momentum } = slip
  turn = momentum.scale(spin_mobility * spin_error_time)
  total = position.dot(position)
    + velocity.dot(velocity)
    + attitude.w * attitude.w
    + attitude.axis.dot(attitude.axis)
    + turn.dot(turn)
  total / (tolerance * tolerance)
}

inline fn next_steps(step: Row, error: Row) -> Row {
  claim every k in 0..lane_count {
    identical(result.lanes[k], flight.next_step(step.lanes[k], error.lanes[k]))
  }

  ideal = splat(0.8) / error.sqrt().sqrt().sqrt()
  floored = if_less(splat(0.2), ideal, ideal, splat(0.2))
  scaled = step * if_less(floored, splat(4.0), floored, splat(4.0))
  if_less(scaled, splat(longest_step), scaled, splat(longest_step))
}
