import random
import ./motion { Vector, rate_of_change }
import ./rows { lane_count }
import ./samples { any_body }

fn any_vector(edit rng: random.Rng, size: F32) -> Vector {
  Vector { x: F32(rng.normal()), y: F32(rng.normal()), z: F32(rng.normal()) } * size
}

test "each lane's rate of change is exactly the plain one" (seed: u32) {
  var rng = random.new(seed), bodies = no_bodies, states = at_rest, expected = List<State>()
  var winds = zero_vectors
  for k in 0..lane_count {
    body = any_body(Int(seed) + k, if k % 2 == 0 { :right } else { :left })
    state = State {
      position: any_vector(edit rng, 10.0),
      velocity: any_vector(edit rng, F32(k)),
      attitude: Attitude { w: F32(rng.normal()), axis: any_vector(edit rng, 1.0) },
      momentum: any_vector(edit rng, 0.01 * F32(k % 4)),
    }

    wind = any_vector(edit rng, F32(k % 3))
    bodies.set_lane(k, body)
    winds.set_lane(k, wind)
    states.set_lane(k, state)
    expected.push(rate_of_change(body, wind, state))
  }

  rates = rates_of_change(bodies, winds, states)
  for k in 0..lane_count { expect rates.lane(k) == expected[k] }
}
