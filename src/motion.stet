// The equations of motion of a flat, rigid body in a steady wind. In the world's axes, x points
// along the throw, y to the thrower's left and z up. In the body's, z points out of the top face.
//
// They only need arithmetic and square roots, which give the same bits in a vector as alone.
import vectors { Vec3, vec3 }
import ./airfoil { lift_slope }
import ./body { Body, Element }

pub type Vector = Vec3<F32>

pub const gravity = 9.81

// The drag of a plate that's broadside to the air, and the drag that comes with lift squared.
pub const plate_drag = 1.2
pub const induced_drag = 0.05

// A quaternion that turns the body's axes into the world's. Its length doesn't matter.
pub data Attitude { w: F32, axis: Vector }
pub Attitude is vector

pub fn Attitude.to_world(self, v: Vector) -> Vector {
  twist = @axis.cross(v) * (2.0 / (@w * @w + @axis.dot(@axis)))
  v + twist * @w + @axis.cross(twist)
}

fn Attitude.to_body(self, v: Vector) -> Vector { Attitude { ..self, w: -@w }.to_world(v) }

// `momentum` is angular, and is in the body's axes. A State also holds a state's rate of change.
pub data State { position: Vector, velocity: Vector, attitude: Attitude, momentum: Vector }
pub State is vector

pub fn rate_of_change(body: Body, wind: Vector, state: State) -> State {
  State { velocity, attitude, momentum, .. } = state
  mobility = body.mobility
  spin = vec3(
    mobility.xx * momentum.x + mobility.xy * momentum.y,
    mobility.xy * momentum.x + mobility.yy * momentum.y,
    mobility.zz * momentum.z,
  )

  airspeed = attitude.to_body(velocity - wind)
  load = total_load(body, airspeed, spin)
  pushed = attitude.to_world(load.force) * mobility.linear
  turned = Attitude {
    w: -attitude.axis.dot(spin),
    axis: spin * attitude.w + attitude.axis.cross(spin),
  }

  State {
    position: velocity,
    velocity: vec3(pushed.x, pushed.y, pushed.z - gravity),
    attitude: turned * 0.5,
    momentum: load.torque - spin.cross(momentum),
  }
}

pub data Load { force: Vector, torque: Vector }
pub Load is vector

const no_load = Load { force: Vec3.zero(), torque: Vec3.zero() }

// The load on the first `count` elements. The order of a sum of floats matters.
pub spec fn load_on_first(count: Int, body: Body, airspeed: Vector, spin: Vector) -> Load {
  require 0 <= count <= body.elements.size

  if count == 0 { return no_load }
  load_on_first(count - 1, body, airspeed, spin)
    + air_load(body.elements[count - 1], airspeed, spin)
}

fn total_load(body: Body, airspeed: Vector, spin: Vector) -> Load {
  claim identical(result, load_on_first(body.elements.size, body, airspeed, spin))

  var load = no_load
  for i, element in body.elements {
    invariant identical(load, load_on_first(i, body, airspeed, spin))

    load += air_load(element, airspeed, spin)
  }

  load
}

// The lift and drag on one blade element, in the body's axes. Flow along the arm is ignored.
pub fn air_load(element: Element<F32>, airspeed: Vector, spin: Vector) -> Load {
  Element { x, y, forward_x, forward_y, .. } = element
  ahead = (airspeed.x - spin.z * y) * forward_x + (airspeed.y + spin.z * x) * forward_y
  sinking = spin.y * x - spin.x * y - airspeed.z

  // The small term lets an element be at rest. The angle is the angle of attack.
  speed_squared = ahead * ahead + sinking * sinking + 1e-6
  slowness = 1.0 / speed_squared.sqrt()
  cos = ahead * slowness
  sin = sinking * slowness

  // This high power fades the lift out as the wing stalls. It's negative when flying backward.
  cos_squared = cos * cos
  attached = cos_squared * cos_squared * (cos_squared * cos)
  attack_lift = sin * lift_slope
  lift = attached * (attack_lift + if ahead < 0.0 { element.reverse_lift } else { element.lift })
  drag = cos_squared * (if ahead < 0.0 { element.reverse_drag } else { element.drag })
    + lift * lift * induced_drag

  pressure = element.air_load * speed_squared
  thrust = pressure * (lift * sin - drag * cos)
  normal = pressure * (lift * cos + (drag + sin.abs() * plate_drag) * sin)

  // The lift from the angle of attack acts a quarter of the chord upwind of the middle.
  pitch = pressure * element.chord * attached * (element.moment * cos + attack_lift * 0.25)
  Load {
    force: vec3(thrust * forward_x, thrust * forward_y, normal),
    torque: vec3(
      normal * y + pitch * forward_y,
      -(normal * x + pitch * forward_x),
      thrust * element.lever,
    ),
  }
}
