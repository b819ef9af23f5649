// The flights that a shape is judged by. Nobody throws the same way twice, so each is also flown
// with a softer and a harder throw, which keeps a lucky fluke from winning. Each allowance adds
// two.
import ./throw { Throw, max_wind }

pub type Gust = F64 where 0.0 <= it <= 10.0, "must be from 0 to 10 metres a second"
pub type AimError = F64 where 0.0 <= it <= 20.0, "must be from 0 to 20 degrees"
pub type CarvingError = F64 where 0.0 <= it <= 1.0, "must be from 0 to 1 mm"

// How far the wind, the aim and the carving may each be off, either way.
pub data Allowances { gust: Gust = 0.0, aim: AimError = 0.0, carving: CarvingError = 0.0 }

pub table TestFlight | label: Str {
  as_planned         | "as planned"
  softer_throw       | "softer throw"
  harder_throw       | "harder throw"
  weaker_wind        | "weaker wind"
  stronger_wind      | "stronger wind"
  lower_aim          | "lower aim"
  higher_aim         | "higher aim"
  shallower_cut      | "shallower cut"
  deeper_cut         | "deeper cut"
}

pub fn Allowances.are_none(self) -> Bool { @gust == 0.0 and @aim == 0.0 and @carving == 0.0 }

pub fn Allowances.test_flights(self) -> List<TestFlight> {
  claim never panics
  claim 3 <= result.size <= 9 and result[0] == :as_planned

  var flights: List<TestFlight> = [:as_planned, :softer_throw, :harder_throw]
  if @gust > 0.0 { flights.extend([:weaker_wind, :stronger_wind]) }
  if @aim > 0.0 { flights.extend([:lower_aim, :higher_aim]) }
  if @carving > 0.0 { flights.extend([:shallower_cut, :deeper_cut]) }
  flights
}

pub fn TestFlight.throw(self, planned: Throw, allowed: Allowances) -> Throw {
  claim never panics

  match self {
    :as_planned | :shallower_cut | :deeper_cut => planned
    :softer_throw => planned.varied(0.95, -3.0)
    :harder_throw => planned.varied(1.05, 3.0)
    :weaker_wind => Throw { ..planned, wind: max(planned.wind - allowed.gust, 0.0) }
    :stronger_wind => Throw { ..planned, wind: min(planned.wind + allowed.gust, max_wind) }
    :lower_aim => Throw { ..planned, aim: max(planned.aim - allowed.aim, -90.0) }
    :higher_aim => Throw { ..planned, aim: min(planned.aim + allowed.aim, 90.0) }
  }
}

// How much deeper its underside bevels are than the templates say, in millimetres.
pub fn TestFlight.miscut(self, allowed: Allowances) -> F64 {
  match self {
    :shallower_cut => -allowed.carving
    :deeper_cut => allowed.carving
    else => 0.0
  }
}

pub fn TestFlight.is_miscarved(self) -> Bool { self is :shallower_cut | :deeper_cut }
