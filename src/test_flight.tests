import ./samples { usual_throw }

fn labels(allowed: Allowances) -> Text {
  allowed.test_flights().map(flight => Text(flight.label)).join(", ")
}

test "each allowance above 0 adds its two flights, in order" {
  (gust, winds) = each((0.0, ""), (-0.0, ""), (1e-300, ", weaker wind, stronger wind"))
  (aim, aims) = each((0.0, ""), (20.0, ", lower aim, higher aim"))
  (carving, cuts) = each((0.0, ""), (0.3, ", shallower cut, deeper cut"))
  allowed = Allowances { gust, aim, carving }
  expect labels(allowed) == "as planned, softer throw, harder throw{winds}{aims}{cuts}"
  expect allowed.are_none() == (allowed.test_flights().size == 3)
}

test "each flight differs from the planned one in just its own way" {
  planned = Throw { ..usual_throw, speed: 20.0, wind: 2.0, wind_from: -60.0 }
  allowed = Allowances { gust: 1.5, aim: 3.0, carving: 0.25 }
  expect allowed.test_flights().map(one => (one.throw(planned, allowed), one.miscut(allowed))) == [
    (planned, 0.0),
    (Throw { ..planned, speed: 19.0, spin: 9.5, tilt: 17.0 }, 0.0),
    (Throw { ..planned, speed: 21.0, spin: 10.5, tilt: 23.0 }, 0.0),
    (Throw { ..planned, wind: 0.5 }, 0.0),
    (Throw { ..planned, wind: 3.5 }, 0.0),
    (Throw { ..planned, aim: 7.0 }, 0.0),
    (Throw { ..planned, aim: 13.0 }, 0.0),
    (planned, -0.25),
    (planned, 0.25),
  ]
}

test "the wind and the aim stop at the ends of their ranges" {
  allowed = Allowances { gust: 3.0, aim: 15.0 }
  low = Throw { ..usual_throw, wind: 1.0, aim: -80.0 }
  expect TestFlight.weaker_wind.throw(low, allowed) == Throw { ..low, wind: 0.0 }
  expect TestFlight.lower_aim.throw(low, allowed) == Throw { ..low, aim: -90.0 }

  high = Throw { ..usual_throw, wind: 19.0, aim: 80.0 }
  expect TestFlight.stronger_wind.throw(high, allowed) == Throw { ..high, wind: 20.0 }
  expect TestFlight.higher_aim.throw(high, allowed) == Throw { ..high, aim: 90.0 }
}
