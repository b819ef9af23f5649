import ./samples { any_body, any_dive, usual_throw }

// Each lane takes the next body as soon as its own has landed.
fn fly_all(bodies: [Body], throw: Throw, max_tries: u16 = usual_max_tries) -> List<Landing?> {
  var batch = Batch(), landings = List<Landing?>()
  var flying: [Size?; lane_count] = [none; lane_count]
  while landings.size < bodies.size or flying.any(index => index is not none) {
    for k in 0..lane_count {
      if flying[k] is some(index) and batch.progress[k] is :ended(landing) {
        landings[index] = landing
        flying[k] = none
      }

      if flying[k] is none and landings.size < bodies.size {
        batch.launch(k, bodies[landings.size], throw, max_tries)
        flying[k] = landings.size
        landings.push(none)
      }
    }

    batch.advance(100)
  }

  landings
}

// What a batch has to give.
fn fly_each(bodies: [Body], throw: Throw, max_tries: u16) -> List<Landing?> {
  bodies.map(body => flight.fly(body, throw, max_tries))
}

fn bits(landings: [Landing?]) -> List<[u32; 4]?> {
  landings.map(landing => landing.map(at => [
    at.x.bits(),
    at.y.bits(),
    at.time.bits(),
    at.reach.bits(),
  ]))
}

fn some_bodies(count: Size) -> List<Body> { List.filled_by(count, i => any_body(i, :right)) }

test "batches that are empty, part full, full and refilled give the plain flights' bits" {
  bodies = some_bodies(each(0, 1, 15, 16, 17, 40))
  landings = fly_all(bodies, usual_throw)
  expect landings.all(landing => landing is not none)
  expect bits(landings) == bits(fly_each(bodies, usual_throw, usual_max_tries))
}

test "any throw gives the plain flights' bits" (seed: u32, throw: Throw) {
  set_time_limit(120s)
  bodies = List.filled_by(18, i => any_body(Int(seed) + i, throw.hand))
  expect bits(fly_all(bodies, throw, 600)) == bits(fly_each(bodies, throw, 600))
}

test "dives that end in the grass give the plain flights' bits" {
  (bodies, throw) = (some_bodies(40), any_dive(each(0..4), :right))
  expect bits(fly_all(bodies, throw, 600)) == bits(fly_each(bodies, throw, 600))
}

test "a lane gives up after its own count of tries" {
  bodies = some_bodies(40)
  landings = fly_all(bodies, usual_throw, max_tries: 500)
  expect landings.any(landing => landing is none) and landings.any(landing => landing is not none)
  expect bits(landings) == bits(fly_each(bodies, usual_throw, max_tries: 500))
}

test "the last try counts, and no more" {
  bodies = some_bodies(2)
  downward = Throw { ..usual_throw, aim: -90.0 }
  for tries in u16(0)..30 {
    expect bits(fly_all(bodies, downward, tries)) == bits(fly_each(bodies, downward, tries))
  }

  expect fly_all(bodies, downward, 29).all(landing => landing is not none)
}

test "a flight that breaks down disturbs neither its neighbours nor the next in its lane" {
  var bodies = some_bodies(20)
  bodies[3].elements[0].lift = F32.nan()
  downward = Throw { ..usual_throw, aim: -90.0 }
  for _ in 0..2 { bodies.append(some_bodies(20)) }
  landings = fly_all(bodies, downward, max_tries: 30)
  expect landings.count(landing => landing is none) == 1
  expect bits(landings) == bits(fly_each(bodies, downward, max_tries: 30))
}

test "lanes may have different throws and winds, and a flight may be replaced in the air" {
  bodies = some_bodies(3)
  softer = Throw { ..usual_throw.varied(0.5, -3.0), wind: each(0.0, 3.0) }
  var batch = Batch()
  batch.launch(0, bodies[0], usual_throw)
  batch.launch(9, bodies[1], usual_throw)
  batch.advance(50)
  expect batch.progress[9] == :flying(usual_max_tries - 50)

  batch.launch(9, bodies[2], softer)
  while batch.progress.any(lane => lane is :flying(_)) { batch.advance(1000) }
  expect batch.progress[0] == :ended(flight.fly(bodies[0], usual_throw))
  expect batch.progress[9] == :ended(flight.fly(bodies[2], softer))
}
