// A person's throw, the wind that it meets, and the state in which a boomerang leaves their hand.
import math { tau }
import vectors { vec3 }
import ./body { Body }
import ./motion { Attitude, State, Vector }
import ./shape { Hand }

// These ranges go well past what an arm can do.
const max_speed = 100.0
const max_spin = 50.0
pub type Speed = F64 where 0.0 <= it <= max_speed, "must be from 0 to 100 metres a second"
pub type Spin = F64 where 0.0 <= it <= max_spin, "must be from 0 to 50 turns a second"
pub type Angle = F64 where -90.0 <= it <= 90.0, "must be from -90 to 90 degrees"

pub const max_wind = 20.0
pub type WindSpeed = F64 where 0.0 <= it <= max_wind, "must be from 0 to 20 metres a second"
pub type Bearing = F64 where -180.0 <= it <= 180.0, "must be from -180 to 180 degrees"

pub data Throw {
  speed: Speed,  // Over the ground.
  spin: Spin,
  tilt: Angle,  // The lean from upright, away from the thrower's head.
  aim: Angle,   // Above the horizon.
  hand: Hand,
  wind: WindSpeed = 0.0,
  wind_from: Bearing = 0.0,  // From straight ahead, and positive away from the throwing hand.
}

// The air's velocity, in the world's axes.
pub fn Throw.wind_velocity(self) -> Vector { @along_wind(@wind) }

// The way that any wind blows, as a unit vector. It can't be worked out from the velocity, since a
// faint enough wind's is 0 as an F32.
pub fn Throw.downwind(self) -> Vector? {
  if @wind == 0.0 { none } else { @along_wind(1.0) }
}

fn Throw.along_wind(self, length: F64) -> Vector {
  from = @wind_from.to_radians()

  // Negating would give still air a -0, which could change a bit of a velocity that it's taken
  // from.
  vec3(0.0 - length * from.cos(), 0.0 - @hand.sign * length * from.sin(), 0.0).to_f32()
}

// Scales the speed and the spin by `effort`, and adds to the tilt, as far as their ranges allow.
pub fn Throw.varied(self, effort: F64, more_tilt: Angle) -> Throw {
  require effort >= 0.0

  Throw {
    ..self,
    speed: min(@speed * effort, max_speed),
    spin: min(@spin * effort, max_spin),
    tilt: (@tilt + more_tilt).clamp(-90.0, 90.0),
  }
}

const release_height = 1.8

pub fn Throw.release(self, body: Body) -> State {
  // The top face is rolled toward the thrower, and then the nose is raised to the aim.
  aim = @aim.to_radians()
  half_roll = @hand.sign * (@tilt - 90.0).to_radians() / 2.0
  (roll_cos, roll_sin) = (half_roll.cos(), half_roll.sin())
  (aim_cos, aim_sin) = ((aim / 2.0).cos(), (aim / 2.0).sin())
  State {
    position: vec3(0.0, 0.0, release_height).to_f32(),
    velocity: vec3(@speed * aim.cos(), 0.0, @speed * aim.sin()).to_f32(),
    attitude: Attitude {
      w: F32(aim_cos * roll_cos),
      axis: vec3(aim_cos * roll_sin, -aim_sin * roll_cos, aim_sin * roll_sin).to_f32(),
    },
    momentum: vec3(0.0, 0.0, @hand.sign * @spin * tau / body.mobility.zz).to_f32(),
  }
}
