import ./samples { any_body, any_dive, birch, middling, usual_throw }
import ./shape { Hand, Shape }
import ./throw { Bearing, WindSpeed }

fn middling_body() -> Body { Body(Shape(middling, birch, :right)) }

fn flown_to_ground(body: Body, throw: Throw) -> Flight {
  var flight = Flight(body, throw)
  while not flight.is_down() { flight = flight.after_try(body) }
  flight
}

test "the top face looks toward the thrower's other side, and up by the tilt" (hand: Hand) {
  state = Throw { ..usual_throw, tilt: 30.0, aim: 0.0, hand }.release(middling_body())
  top = state.attitude.to_world(Vector { x: 0.0, y: 0.0, z: 1.0 })
  expect (top - Vector { x: 0.0, y: F32(0.866 * hand.sign), z: 0.5 }).length() < 1e-3
}

test "in a vacuum, it follows a parabola and keeps its angular momentum" {
  var body = middling_body()
  for edit element in body.elements { element.air_load = 0.0 }

  start = usual_throw.release(body)
  end = flown_to_ground(body, usual_throw)
  climb = 24.0 * 10.0.to_radians().sin()
  time = (climb + (climb * climb + 2.0 * 9.81 * 1.8).sqrt()) / 9.81
  expect F64(end.landing().time).is_near(time, 1e-3)
  expect end.landing().miss().is_near(24.0 * 10.0.to_radians().cos() * time, 0.01)

  drift = end.state.attitude.to_world(end.state.momentum) - start.attitude.to_world(start.momentum)
  expect drift.length() < 1e-4 * start.momentum.length()
}

test "an ordinary right-handed boomerang circles to the left and comes back" {
  landing = fly(middling_body(), usual_throw) else panic("it lands")
  expect 10.0 < landing.reach < 30.0 and landing.miss() < 7.0
  furthest = path(middling_body(), usual_throw).max_by(at => at.position.xy().length())
  expect furthest is some(at) and at.position.y > 5.0
}

test "adaptive steps land within 2 cm of many tiny classical ones" {
  body = middling_body()
  step: F32 = 0.0005
  throw = Throw { ..usual_throw, wind: each(0.0, 2.0), wind_from: 45.0 }
  wind = throw.wind_velocity()
  var state = throw.release(body)
  while state.position.z > 0.0 {
    a = rate_of_change(body, wind, state)
    b = rate_of_change(body, wind, state + a * (step / 2.0))
    c = rate_of_change(body, wind, state + b * (step / 2.0))
    d = rate_of_change(body, wind, state + c * step)
    state += (a + b * 2.0 + c * 2.0 + d) * (step / 6.0)
  }

  landing = fly(body, throw) else panic("it lands")
  expect (landing.x - state.position.x).hypot(landing.y - state.position.y) < 0.02
}

// A wind can do work on a boomerang, so this is measured by someone who drifts with the air.
fn energy(body: Body, throw: Throw, state: State) -> F32 {
  airspeed = state.velocity - throw.wind_velocity()
  mobility = body.mobility
  Vector { x, y, z } = state.momentum
  turning =
    mobility.xx * x * x + 2.0 * mobility.xy * x * y + mobility.yy * y * y + mobility.zz * z * z
  turning / 2.0 + (airspeed.length_squared() / 2.0 + 9.81 * state.position.z) / mobility.linear
}

test "every throw comes down, with less energy than it was given" (seed: Int, throw: Throw) {
  body = any_body(seed, throw.hand)
  expect fly(body, throw) is not none
  expect energy(body, throw, flown_to_ground(body, throw).state)
    < energy(body, throw, throw.release(body))
}

test "a left-handed flight is the right-handed one in a mirror" (
  seed: Int,
  wind: WindSpeed,
  wind_from: Bearing,
) {
  throw = Throw { ..usual_throw, wind: each(0.0, wind), wind_from }
  right = fly(any_body(seed, :right), throw) else panic("it lands")
  left = fly(any_body(seed, :left), Throw { ..throw, hand: :left })
  expect left == Landing { ..right, y: -right.y }
}

test "a wind from 0 is in your face, and one from 90 is on the side away from your hand" {
  (hand, wind_from, ahead, left) = each(
    (Hand.right, 0.0, -2.0, 0.0),
    (Hand.left, 0.0, -2.0, 0.0),
    (Hand.right, 90.0, 0.0, -2.0),
    (Hand.left, 90.0, 0.0, 2.0),
    (Hand.right, -90.0, 0.0, 2.0),
    (Hand.right, 180.0, 2.0, 0.0),
  )

  wind = Throw { ..usual_throw, hand, wind: 2.0, wind_from }.wind_velocity()
  expect (wind - Vector { x: F32(ahead), y: F32(left), z: 0.0 }).length() < 1e-6
}

test "a level throw into a headwind is a faster one in still air, carried back by the wind" {
  level = Throw { ..usual_throw, aim: 0.0 }
  still = fly(middling_body(), level) else panic("it lands")
  blown = fly(middling_body(), Throw { ..level, speed: 21.0, wind: 3.0 }) else panic("it lands")
  expect (blown.time - still.time).abs() < 0.001
  expect (blown.x - (still.x - 3.0 * still.time)).hypot(blown.y - still.y) < 0.01
}

test "the path runs from the hand to the landing" (seed: Int, throw: Throw) {
  body = any_body(seed, throw.hand)
  Landing { x, y, time, reach } = fly(body, throw) else panic("it lands")
  waypoints = path(body, throw)
  expect waypoints[0] == Waypoint { time: 0.0, position: Vector { x: 0.0, y: 0.0, z: 1.8 } }
  expect waypoints.last() == Waypoint { time, position: Vector { x, y, z: 0.0 } }
  expect waypoints.map(at => at.position.xy().length()).max() == reach
}

test "a flight that bottoms out 1 mm over the ground has landed there" {
  throw = Throw { ..usual_throw, speed: 16.0, tilt: 30.0, aim: 5.0 }
  landing = fly(any_body(32, :right), throw) else panic("it lands")
  expect F64(landing.time).is_near(3.436, 0.001)
  expect (landing.x + 0.469).hypot(landing.y - 1.268) < 0.01
}

test "a flight and its path end at the first step that's underground, or rising from under 0.2 m" {
  var skims = 0, escapes = 0
  for seed in 0..200 {
    hand = Hand.all[seed % 2]
    (body, throw) = (any_body(seed, hand), any_dive(seed, hand))
    var end = Flight(body, throw), has_escaped = false
    while end.state.position.z >= 0.0 {
      if end.state.velocity.z > 0.0 {
        if end.state.position.z < 0.2 { break }
        if end.state.position.z < 0.4 { has_escaped = true }
      }

      end = end.after_try(body)
    }

    Landing { x, y, time, .. } = fly(body, throw) else panic("it lands")
    waypoints = path(body, throw)
    expect end.before.time <= time <= end.time
    expect waypoints.last() == Waypoint { time, position: Vector { x, y, z: 0.0 } }
    if end.state.position.z >= 0.0 {
      expect (x, y, time) == (end.state.position.x, end.state.position.y, end.time)
      expect waypoints[waypoints.size - 2] == end.here()
      skims += 1
    }

    if has_escaped { escapes += 1 }
  }

  expect skims >= 10 and escapes >= 10
}

expect fly(middling_body(), usual_throw, max_tries: 20) is none
expect next_step(0.01, F32.nan()) < 0.0021
expect next_step(0.01, 0.0) == longest_step
