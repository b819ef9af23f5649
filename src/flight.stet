// Flies one boomerang alone, by the adaptive Runge-Kutta steps of Dormand and Prince. This is the
// plain version, which says what a flight is. Lengths are in metres, and times in seconds.
import ./body { Body }
import ./motion { State, Vector, rate_of_change }
import ./throw { Throw }

// `reach` is the furthest that it went from the thrower, over the ground.
pub data Landing { x: F32, y: F32, time: F32, reach: F32 }

// How far from the thrower it came down.
pub fn Landing.miss(self) -> F64 { F64(@x).hypot(@y) }

// How a flight that's under way will end, if it has this many tries left.
pub spec fn ending(body: Body, flight: Flight, tries_left: Int) -> Landing? {
  if tries_left <= 0 { return none }

  next = flight.after_try(body)
  if next.is_down() { next.landing() } else { ending(body, next, tries_left - 1) }
}

// Returns none if it's still in the air after `max_tries` steps.
pub fn fly(body: Body, throw: Throw, max_tries: u16 = usual_max_tries) -> Landing? {
  claim identical(result, ending(body, Flight(body, throw), max_tries))

  var flight = Flight(body, throw)
  for tries in 0..max_tries {
    invariant identical(
      ending(body, flight, max_tries - tries),
      ending(body, Flight(body, throw), max_tries),
    )

    flight = flight.after_try(body)
    if flight.is_down() { return flight.landing() }
  }

  none
}

// Where a flight would be after this many tries, if nothing ever stopped it.
spec fn unstopped(body: Body, flight: Flight, tries: Int) -> Flight {
  if tries <= 0 { flight } else { unstopped(body, flight.after_try(body), tries - 1) }
}

// No flight goes on from a step that leaves it rising from under 0.2 m. Unless it had landed
// already, it lands straight below, at that time.
pub proof fn stops_in_the_grass(body: Body, flight: Flight, tries: Int, max_tries: Int) {
  require 1 <= tries <= max_tries

  spec now = unstopped(body, flight, tries)
  claim if 0.0 <= now.state.position.z < 0.2 and now.state.velocity.z > 0.0 {
    ending(body, flight, max_tries) is some(landing)
      and if ending(body, flight, tries - 1) is some(earlier) {
        identical(landing, earlier)
      } else {
        identical(
          (landing.x, landing.y, landing.time),
          (now.state.position.x, now.state.position.y, now.time),
        )
      }
  }

  if tries > 1 {
    stops_in_the_grass(body, flight.after_try(body), tries - 1, max_tries - 1)
  }
}

pub data Waypoint { time: F32, position: Vector }

// Where `fly` takes it, at every step from the hand to the ground.
pub fn path(body: Body, throw: Throw) -> List<Waypoint> {
  // It ends just where and when the flight lands.
  claim if fly(body, throw) is some(landing) {
    result.last() is some(end) and identical(end, Waypoint {
      time: landing.time,
      position: Vector { x: landing.x, y: landing.y, z: 0.0 },
    })
  }

  var flight = Flight(body, throw), waypoints = List<Waypoint>()
  for tries in 0..usual_max_tries {
    invariant identical(
      ending(body, flight, usual_max_tries - tries),
      ending(body, Flight(body, throw), usual_max_tries),
    )

    // A step that's refused goes nowhere.
    if waypoints.last() != flight.here() { waypoints.push(flight.here()) }
    flight = flight.after_try(body)
    if flight.is_down() {
      if not flight.is_underground() { waypoints.push(flight.here()) }
      Landing { x, y, time, .. } = flight.landing()
      waypoints.push(Waypoint { time, position: Vector { x, y, z: 0.0 } })
      break
    }
  }

  waypoints
}

// A typical flight takes a few hundred.
pub const usual_max_tries = 50_000
pub const first_step = 0.002

// Steps are kept short enough to count as straight where they meet the ground.
pub const longest_step = 0.02

// Each of these weighs the rates so far to reach the next stage. The last gives the step's result.
pub const to_stage_2: [F32; 1] = [1.0 / 5.0]
pub const to_stage_3: [F32; 2] = [3.0 / 40.0, 9.0 / 40.0]
pub const to_stage_4: [F32; 3] = [44.0 / 45.0, -56.0 / 15.0, 32.0 / 9.0]

pub const to_stage_5: [F32; 4] = [
  19372.0 / 6561.0,
  -25360.0 / 2187.0,
  64448.0 / 6561.0,
  -212.0 / 729.0,
]

pub const to_stage_6: [F32; 5] = [
  9017.0 / 3168.0,
  -355.0 / 33.0,
  46732.0 / 5247.0,
  49.0 / 176.0,
  -5103.0 / 18656.0,
]

pub const to_result: [F32; 6] = [
  35.0 / 384.0,
  0.0,
  500.0 / 1113.0,
  125.0 / 192.0,
  -2187.0 / 6784.0,
  11.0 / 84.0,
]

// These give the difference between the fifth-order result and the fourth-order one.
pub const error_weights: [F32; 7] = [
  71.0 / 57600.0,
  0.0,
  -71.0 / 16695.0,
  71.0 / 1920.0,
  -17253.0 / 339200.0,
  22.0 / 525.0,
  -1.0 / 40.0,
]

// The error that a step may have, in metres, metres a second or half-radians. An error in the spin
// counts as the turn that it would make in `spin_error_time`.
pub const tolerance = 2e-5
pub const spin_error_time = 0.01

// A flight that's under way. `before` is where its last step began.
pub data Flight {
  wind: Vector,
  state: State,
  rate: State,
  time: F32,
  step: F32,
  before: Waypoint,
  reach: F32,
}

pub fn Flight.new(body: Body, throw: Throw) -> Flight {
  (wind, state) = (throw.wind_velocity(), throw.release(body))
  before = Waypoint { time: 0.0, position: state.position }
  Flight {
    wind,
    state,
    rate: rate_of_change(body, wind, state),
    time: 0.0,
    step: first_step,
    before,
    reach: 0.0,
  }
}

fn Flight.here(self) -> Waypoint { Waypoint { time: @time, position: @state.position } }

// A boomerang that's lower than this can fall to the ground, but can't rise again.
pub const grass_height = 0.2

pub fn Flight.is_down(self) -> Bool {
  @state.position.z < if 0.0 < @state.velocity.z { grass_height } else { 0.0 }
}

fn Flight.is_underground(self) -> Bool { @state.position.z < 0.0 }

// Where the last step crossed the ground, or else straight below where the grass stopped it.
pub fn Flight.landing(self) -> Landing {
  Waypoint { time, position } = if @is_underground() { @crossing() } else { @here() }
  Vector { x, y, .. } = position
  Landing { x, y, time, reach: max(@reach, (x * x + y * y).sqrt()) }
}

fn Flight.crossing(self) -> Waypoint {
  (from, to) = (@before.position, @state.position)
  share = from.z / (from.z - to.z)
  Waypoint {
    time: @before.time + (@time - @before.time) * share,
    position: from + (to - from) * share,
  }
}

// Takes a step unless its error is too large, and either way chooses the size of the next.
pub fn Flight.after_try(self, body: Body) -> Flight {
  Attempt { state, rate, error } = attempt(body, @wind, @state, @rate, @step)
  step = next_step(@step, error)
  if not (error < 1.0) { return Flight { ..self, step } }

  Vector { x, y, .. } = @state.position
  distance = (x * x + y * y).sqrt()
  reach = if @reach < distance { distance } else { @reach }
  Flight { wind: @wind, state, rate, time: @time + @step, step, before: @here(), reach }
}

// Where a step would end, the rate of change there, and the step's squared error.
pub data Attempt { state: State, rate: State, error: F32 }

pub fn attempt(body: Body, wind: Vector, start: State, k1: State, step: F32) -> Attempt {
  k2 = rate_of_change(body, wind, start + change([k1], to_stage_2, step))
  k3 = rate_of_change(body, wind, start + change([k1, k2], to_stage_3, step))
  k4 = rate_of_change(body, wind, start + change([k1, k2, k3], to_stage_4, step))
  k5 = rate_of_change(body, wind, start + change([k1, k2, k3, k4], to_stage_5, step))
  k6 = rate_of_change(body, wind, start + change([k1, k2, k3, k4, k5], to_stage_6, step))
  state = start + change([k1, k2, k3, k4, k5, k6], to_result, step)
  rate = rate_of_change(body, wind, state)
  slip = change([k1, k2, k3, k4, k5, k6, rate], error_weights, step)
  Attempt { state, rate, error: squared_error(slip, body.mobility.zz) }
}

pub spec fn change_by_first(count: Int, rates: [State], weights: [F32], step: F32) -> State {
  require 1 <= count <= rates.size, count <= weights.size

  last = rates[count - 1] * (step * weights[count - 1])
  if count == 1 { last } else { change_by_first(count - 1, rates, weights, step) + last }
}

// The change over one step, at a weighted sum of rates.
pub fn change<n>(rates: [State; n], weights: [F32; n], step: F32) -> State {
  claim identical(result, change_by_first(n, rates, weights, step))

  var total = rates[0] * (step * weights[0])
  for i in 1..n { total += rates[i] * (step * weights[i]) }

  total
}

// This is 1 at the tolerance.
pub fn squared_error(slip: State, spin_mobility: F32) -> F32 {
  State { position, velocity, attitude, momentum } = slip
  turn = momentum * (spin_mobility * spin_error_time)
  total = position.dot(position)
    + velocity.dot(velocity)
    + attitude.w * attitude.w
    + attitude.axis.dot(attitude.axis)
    + turn.dot(turn)
  total / (tolerance * tolerance)
}

// The textbook scales a step by the fifth root of its error. The fourth does nearly as well, and
// only needs square roots. An error that isn't a number shrinks the step as far as it may go.
pub fn next_step(step: F32, error: F32) -> F32 {
  ideal = 0.8 / error.sqrt().sqrt().sqrt()
  floored = if 0.2 < ideal { ideal } else { 0.2 }
  scaled = step * if floored < 4.0 { floored } else { 4.0 }
  if scaled < longest_step { scaled } else { longest_step }
}
