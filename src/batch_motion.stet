// The equations of motion.stet, for a different body in each lane. They're explained there. Each
// lane has to get the very same bits, so keep the operations in the same order in both files.
import ./airfoil { lift_slope }
import ./body { Body, Element, Mobility, element_count }
import ./motion { Attitude, State, gravity, induced_drag, plate_drag }
import ./rows { Lane, Row, Vectors, if_less, lane_count, splat, zero_vectors, zeros }

pub data Bodies { mobility: Mobility<Row>, elements: [Element<Row>; element_count] }

const no_elements = Element {
  x: zeros,
  y: zeros,
  forward_x: zeros,
  forward_y: zeros,
  lever: zeros,
  air_load: zeros,
  chord: zeros,
  lift: zeros,
  reverse_lift: zeros,
  drag: zeros,
  reverse_drag: zeros,
  moment: zeros,
}

pub const no_bodies = Bodies {
  mobility: Mobility { linear: zeros, xx: zeros, xy: zeros, yy: zeros, zz: zeros },
  elements: [no_elements; element_count],
}

fn element_lane(all: Element<Row>, k: Lane) -> Element<F32> {
  Element {
    x: all.x.lanes[k],
    y: all.y.lanes[k],
    forward_x: all.forward_x.lanes[k],
    forward_y: all.forward_y.lanes[k],
    lever: all.lever.lanes[k],
    air_load: all.air_load.lanes[k],
    chord: all.chord.lanes[k],
    lift: all.lift.lanes[k],
    reverse_lift: all.reverse_lift.lanes[k],
    drag: all.drag.lanes[k],
    reverse_drag: all.reverse_drag.lanes[k],
    moment: all.moment.lanes[k],
  }
}

fn mobility_lane(all: Mobility<Row>, k: Lane) -> Mobility<F32> {
  Mobility {
    linear: all.linear.lanes[k],
    xx: all.xx.lanes[k],
    xy: all.xy.lanes[k],
    yy: all.yy.lanes[k],
    zz: all.zz.lanes[k],
  }
}

pub fn Bodies.lane(self, k: Lane) -> Body {
  claim identical(result.mobility, mobility_lane(@mobility, k))
  claim every i in 0..element_count { identical(result.elements[i], element_lane(@elements[i], k)) }

  var elements = [element_lane(@elements[0], k); element_count]
  for i in 0..element_count { elements[i] = element_lane(@elements[i], k) }
  Body { mobility: mobility_lane(@mobility, k), elements }
}

pub fn Bodies.set_lane(edit self, k: Lane, body: Body) {
  claim identical(@lane(k), body)
  claim every other in 0..lane_count {
    other == k or identical(@lane(other), (old self).lane(other))
  }

  @mobility.linear.lanes[k] = body.mobility.linear
  @mobility.xx.lanes[k] = body.mobility.xx
  @mobility.xy.lanes[k] = body.mobility.xy
  @mobility.yy.lanes[k] = body.mobility.yy
  @mobility.zz.lanes[k] = body.mobility.zz
  for i in 0..element_count { set_element(edit @elements[i], k, body.elements[i]) }
}

fn set_element(edit elements: Element<Row>, k: Lane, element: Element<F32>) {
  elements.x.lanes[k] = element.x
  elements.y.lanes[k] = element.y
  elements.forward_x.lanes[k] = element.forward_x
  elements.forward_y.lanes[k] = element.forward_y
  elements.lever.lanes[k] = element.lever
  elements.air_load.lanes[k] = element.air_load
  elements.chord.lanes[k] = element.chord
  elements.lift.lanes[k] = element.lift
  elements.reverse_lift.lanes[k] = element.reverse_lift
  elements.drag.lanes[k] = element.drag
  elements.reverse_drag.lanes[k] = element.reverse_drag
  elements.moment.lanes[k] = element.moment
}

pub data Attitudes { w: Row, axis: Vectors }
pub Attitudes is vector

fn Attitudes.lane(self, k: Lane) -> Attitude { Attitude { w: @w.lanes[k], axis: @axis.lane(k) } }

inline fn Attitudes.to_world(self, v: Vectors) -> Vectors {
  claim every k in 0..lane_count { identical(result.lane(k), @lane(k).to_world(v.lane(k))) }

  twist = @axis.cross(v).scale(splat(2.0) / (@w * @w + @axis.dot(@axis)))
  v + twist.scale(@w) + @axis.cross(twist)
}

inline fn Attitudes.to_body(self, v: Vectors) -> Vectors {
  Attitudes { ..self, w: -@w }.to_world(v)
}

pub data States { position: Vectors, velocity: Vectors, attitude: Attitudes, momentum: Vectors }
pub States is vector

pub const at_rest = States {
  position: zero_vectors,
  velocity: zero_vectors,
  attitude: Attitudes { w: splat(1.0), axis: zero_vectors },
  momentum: zero_vectors,
}

pub inline fn States.scale(self, by: Row) -> States {
  claim every k in 0..lane_count { identical(result.lane(k), @lane(k) * by.lanes[k]) }

  States {
    position: @position.scale(by),
    velocity: @velocity.scale(by),
    attitude: Attitudes { w: @attitude.w * by, axis: @attitude.axis.scale(by) },
    momentum: @momentum.scale(by),
  }
}

pub inline fn States.if_less(a: Row, b: Row, yes: States, no: States) -> States {
  claim every k in 0..lane_count {
    identical(result.lane(k), if a.lanes[k] < b.lanes[k] { yes.lane(k) } else { no.lane(k) })
  }

  States {
    position: Vectors.if_less(a, b, yes.position, no.position),
    velocity: Vectors.if_less(a, b, yes.velocity, no.velocity),
    attitude: Attitudes {
      w: if_less(a, b, yes.attitude.w, no.attitude.w),
      axis: Vectors.if_less(a, b, yes.attitude.axis, no.attitude.axis),
    },
    momentum: Vectors.if_less(a, b, yes.momentum, no.momentum),
  }
}

pub fn States.lane(self, k: Lane) -> State {
  State {
    position: @position.lane(k),
    velocity: @velocity.lane(k),
    attitude: @attitude.lane(k),
    momentum: @momentum.lane(k),
  }
}

pub fn States.set_lane(edit self, k: Lane, state: State) {
  @position.set_lane(k, state.position)
  @velocity.set_lane(k, state.velocity)
  @attitude.w.lanes[k] = state.attitude.w
  @attitude.axis.set_lane(k, state.attitude.axis)
  @momentum.set_lane(k, state.momentum)
}

// Don't make this `inline`. A step's six copies of it would overflow the processor's code cache.
pub simd fn rates_of_change(bodies: Bodies, winds: Vectors, states: States) -> States {
  claim every k in 0..lane_count {
    identical(result.lane(k), motion.rate_of_change(bodies.lane(k), winds.lane(k), states.lane(k)))
  }

  States { velocity, attitude, momentum, .. } = states
  mobility = bodies.mobility
  spin = Vectors {
    x: mobility.xx * momentum.x + mobility.xy * momentum.y,
    y: mobility.xy * momentum.x + mobility.yy * momentum.y,
    z: mobility.zz * momentum.z,
  }

  airspeed = attitude.to_body(velocity - winds)
  load = total_loads(bodies, airspeed, spin)
  pushed = attitude.to_world(load.force).scale(mobility.linear)
  turned = Attitudes {
    w: -attitude.axis.dot(spin),
    axis: spin.scale(attitude.w) + attitude.axis.cross(spin),
  }

  States {
    position: velocity,
    velocity: Vectors { ..pushed, z: pushed.z - gravity },
    attitude: turned * 0.5,
    momentum: load.torque - spin.cross(momentum),
  }
}

data Loads { force: Vectors, torque: Vectors }
Loads is vector

fn Loads.lane(self, k: Lane) -> motion.Load {
  motion.Load { force: @force.lane(k), torque: @torque.lane(k) }
}

// Each lane has the plain version's load on its first `count` elements.
spec fn Loads.is_on_first(
  self,
  count: Int,
  bodies: Bodies,
  airspeed: Vectors,
  spin: Vectors,
) -> Bool {
  require 0 <= count <= element_count

  every k in 0..lane_count {
    identical(@lane(k), motion.load_on_first(count, bodies.lane(k), airspeed.lane(k), spin.lane(k)))
  }
}

// This is `motion.air_load` as an assembly line. Each part of it has to wait for the one before, so
// a round does each part for a different element, and the processor always has work that's ready.
// The loop is unrolled, so the arrays are only names for registers.
inline fn total_loads(bodies: Bodies, airspeed: Vectors, spin: Vectors) -> Loads {
  claim result.is_on_first(element_count, bodies, airspeed, spin)

  var flows = [no_flows; element_count], speeds = [zeros; element_count]
  var slownesses = [zeros; element_count], wings = [no_wings; element_count]
  var pushes = [no_pushes; element_count]
  var load = Loads { force: zero_vectors, torque: zero_vectors }
  for round in 0..element_count + 5 {
    invariant every i, element in bodies.elements {
      if i < round { identical(flows[i], flows_past(element, airspeed, spin)) }
        and if i < round - 1 { identical(speeds[i], flows[i].speed_squared.sqrt()) }
        and if i < round - 2 { identical(slownesses[i], splat(1.0) / speeds[i]) }
        and if i < round - 3 {
          identical(wings[i], as_wings(element, flows[i], slownesses[i]))
        }
        and if i < round - 4 { identical(pushes[i], pushes_on(element, flows[i], wings[i])) }
    }

    invariant load.is_on_first(max(round - 5, 0), bodies, airspeed, spin)

    on_element(round, i => { flows[i] = flows_past(bodies.elements[i], airspeed, spin) })
    on_element(round - 1, i => { speeds[i] = flows[i].speed_squared.sqrt() })
    on_element(round - 2, i => { slownesses[i] = splat(1.0) / speeds[i] })
    on_element(round - 3, i => {
      wings[i] = as_wings(bodies.elements[i], flows[i], slownesses[i])
    })

    on_element(round - 4, i => {
      pushes[i] = pushes_on(bodies.elements[i], flows[i], wings[i])
    })

    on_element(round - 5, i => {
      more = loads_from(bodies.elements[i], pushes[i])
      proof adds_plain_load(load, more, i, bodies, airspeed, spin)
      load += more
    })
  }

  load
}

// What the whole line does to one element.
spec fn air_loads(element: Element<Row>, airspeed: Vectors, spin: Vectors) -> Loads {
  flows = flows_past(element, airspeed, spin)
  wings = as_wings(element, flows, splat(1.0) / flows.speed_squared.sqrt())
  loads_from(element, pushes_on(element, flows, wings))
}

proof fn air_loads_are_plain(element: Element<Row>, airspeed: Vectors, spin: Vectors) {
  claim every k in 0..lane_count {
    identical(
      air_loads(element, airspeed, spin).lane(k),
      motion.air_load(element_lane(element, k), airspeed.lane(k), spin.lane(k)),
    )
  }
}

proof fn adds_plain_load(
  load: Loads,
  more: Loads,
  i: Int,
  bodies: Bodies,
  airspeed: Vectors,
  spin: Vectors,
) {
  require 0 <= i < element_count
  require load.is_on_first(i, bodies, airspeed, spin)
  require identical(more, air_loads(bodies.elements[i], airspeed, spin))
  claim (load + more).is_on_first(i + 1, bodies, airspeed, spin)

  air_loads_are_plain(bodies.elements[i], airspeed, spin)
}

inline fn on_element(i: Int, work: fn(Int)) {
  if 0 <= i < element_count { work(i) }
}

data Flows { ahead: Row, sinking: Row, speed_squared: Row }

const no_flows = Flows { ahead: zeros, sinking: zeros, speed_squared: zeros }

inline fn flows_past(element: Element<Row>, airspeed: Vectors, spin: Vectors) -> Flows {
  Element { x, y, forward_x, forward_y, .. } = element
  ahead = (airspeed.x - spin.z * y) * forward_x + (airspeed.y + spin.z * x) * forward_y
  sinking = spin.y * x - spin.x * y - airspeed.z
  Flows { ahead, sinking, speed_squared: ahead * ahead + sinking * sinking + 1e-6 }
}

data Wings { cos: Row, sin: Row, attached: Row, attack_lift: Row, lift: Row, drag: Row }

const no_wings = Wings {
  cos: zeros,
  sin: zeros,
  attached: zeros,
  attack_lift: zeros,
  lift: zeros,
  drag: zeros,
}

inline fn as_wings(element: Element<Row>, flows: Flows, slowness: Row) -> Wings {
  Flows { ahead, sinking, .. } = flows
  cos = ahead * slowness
  sin = sinking * slowness

  cos_squared = cos * cos
  attached = cos_squared * cos_squared * (cos_squared * cos)
  attack_lift = sin * lift_slope
  lift = attached * (attack_lift + if_less(ahead, zeros, element.reverse_lift, element.lift))
  drag = cos_squared * if_less(ahead, zeros, element.reverse_drag, element.drag)
    + lift * lift * induced_drag
  Wings { cos, sin, attached, attack_lift, lift, drag }
}

data Pushes { thrust: Row, normal: Row, pitch: Row }

const no_pushes = Pushes { thrust: zeros, normal: zeros, pitch: zeros }

inline fn pushes_on(element: Element<Row>, flows: Flows, wings: Wings) -> Pushes {
  Wings { cos, sin, attached, attack_lift, lift, drag } = wings
  pressure = element.air_load * flows.speed_squared
  Pushes {
    thrust: pressure * (lift * sin - drag * cos),
    normal: pressure * (lift * cos + (drag + sin.abs() * plate_drag) * sin),
    pitch: pressure * element.chord * attached * (element.moment * cos + attack_lift * 0.25),
  }
}

inline fn loads_from(element: Element<Row>, pushes: Pushes) -> Loads {
  Element { x, y, forward_x, forward_y, .. } = element
  Pushes { thrust, normal, pitch } = pushes
  Loads {
    force: Vectors { x: thrust * forward_x, y: thrust * forward_y, z: normal },
    torque: Vectors {
      x: normal * y + pitch * forward_y,
      y: -(normal * x + pitch * forward_x),
      z: thrust * element.lever,
    },
  }
}
