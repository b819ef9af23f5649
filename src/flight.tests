import ./samples { any_body, birch, middling, usual_throw }
import ./shape { Hand, Shape }

fn middling_body() -> Body { Body(Shape(middling, birch, :right)) }

fn flown_to_ground(body: Body, throw: Throw) -> Flight {
  var flight = Flight(body, throw)
  while not flight.is_down() { flight = flight.after_try(body) }
  flight
}

test "the top face looks toward the thrower's other side, and up by the tilt" (hand: Hand) {
  state = Throw { ..usual_throw, tilt: 30.0, aim: 0.0, hand }.release(middling_body())
  top = state.attitude.to_world(Vector { x: 0.0, y: 0.0, z: 1.0 })
  expect (top - Vector { x: 0.0, y: F32(0.866 * hand.sign), z: 0.5 }).length() < 1e-3
}

test "in a vacuum, it follows a parabola and keeps its angular momentum" {
  var body = middling_body()
  for edit element in body.elements { element.air_load = 0.0 }

  start = usual_throw.release(body)
  end = flown_to_ground(body, usual_throw)
  climb = 24.0 * 10.0.to_radians().sin()
  time = (climb + (climb * climb + 2.0 * 9.81 * 1.8).sqrt()) / 9.81
  expect F64(end.landing().time).is_near(time, 1e-3)
  expect end.landing().miss().is_near(24.0 * 10.0.to_radians().cos() * time, 0.01)

  drift = end.state.attitude.to_world(end.state.momentum) - start.attitude.to_world(start.momentum)
  expect drift.length() < 1e-4 * start.momentum.length()
}

test "an ordinary right-handed boomerang circles to the left and comes back" {
  landing = fly(middling_body(), usual_throw) else panic("it lands")
  expect 10.0 < landing.reach < 30.0 and landing.miss() < 7.0
  furthest = path(middling_body(), usual_throw).max_by(at => at.position.xy().length())
  expect furthest is some(at) and at.position.y > 5.0
}

test "adaptive steps land within 2 cm of many tiny classical ones" {
  body = middling_body()
  step: F32 = 0.0005
  var state = usual_throw.release(body)
  while state.position.z > 0.0 {
    a = rate_of_change(body, state)
    b = rate_of_change(body, state + a * (step / 2.0))
    c = rate_of_change(body, state + b * (step / 2.0))
    d = rate_of_change(body, state + c * step)
    state += (a + b * 2.0 + c * 2.0 + d) * (step / 6.0)
  }

  landing = fly(body, usual_throw) else panic("it lands")
  expect (landing.x - state.position.x).hypot(landing.y - state.position.y) < 0.02
}

fn energy(body: Body, state: State) -> F32 {
  mobility = body.mobility
  Vector { x, y, z } = state.momentum
  turning =
    mobility.xx * x * x + 2.0 * mobility.xy * x * y + mobility.yy * y * y + mobility.zz * z * z
  turning / 2.0
    + (state.velocity.length_squared() / 2.0 + 9.81 * state.position.z) / mobility.linear
}

test "every throw comes down, with less energy than it was given" (seed: Int, throw: Throw) {
  body = any_body(seed, throw.hand)
  expect fly(body, throw) is not none
  expect energy(body, flown_to_ground(body, throw).state) < energy(body, throw.release(body))
}

test "a left-handed flight is the right-handed one in a mirror" (seed: Int) {
  right = fly(any_body(seed, :right), usual_throw) else panic("it lands")
  left = fly(any_body(seed, :left), Throw { ..usual_throw, hand: :left })
  expect left == Landing { ..right, y: -right.y }
}

test "the path runs from the hand to the landing" (seed: Int, throw: Throw) {
  body = any_body(seed, throw.hand)
  Landing { x, y, time, reach } = fly(body, throw) else panic("it lands")
  waypoints = path(body, throw)
  expect waypoints[0] == Waypoint { time: 0.0, position: Vector { x: 0.0, y: 0.0, z: 1.8 } }
  expect waypoints.last() == Waypoint { time, position: Vector { x, y, z: 0.0 } }
  expect waypoints.map(at => at.position.xy().length()).max() == reach
}

expect fly(middling_body(), usual_throw, max_tries: 20) is none
expect next_step(0.01, F32.nan()) < 0.0021
expect next_step(0.01, 0.0) == longest_step
