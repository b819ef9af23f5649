import random
import ./plain_search
import ./samples { smallest_board, usual_brief }
import ./throw { Throw }

fn plain_outcome(brief: Brief, seed: Int, generations: Size) -> Outcome {
  plain_search.evolve(seed, generations, genome => brief.score_alone(genome))
}

test "the usual search starts as the plain one does" {
  expect run(usual_brief, 1, generations: 1, cores: 4) == plain_outcome(usual_brief, 1, 1)
}

test "a search that has to shrink its shapes starts as the plain one does" {
  brief = Brief { ..usual_brief, board: smallest_board }
  expect run(brief, 1, generations: 1, cores: 4) == plain_outcome(brief, 1, 1)
}

// In a test, `run` has one crew out at a time, so this sends them out itself.
test "crews may be out at once, and check in in any order" (asked: Brief, seed: Int, spare: u8) {
  set_time_limit(120s)

  // A throw at the ground is soon over.
  brief = Brief { ..asked, throw: Throw { ..asked.throw, aim: -80.0 } }
  crews = List.filled(2 + Int(spare % 4), Crew { brief })
  var office = Office { agenda: Agenda(brief, seed, 2), crews }
  var out = List<Crew>(), rng = random.new(seed)
  loop {
    while office.send_out() is some(crew) { out.push(crew) }
    if out.is_empty() { break }

    office.check_in(out.swap_remove(rng.below(out.size)).after_shift())
  }

  expect office.agenda.outcome() == plain_outcome(brief, seed, 2)
}
