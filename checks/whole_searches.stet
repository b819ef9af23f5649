// Runs whole searches with real flights, on real threads and this processor's vector instructions,
// and compares them with the plain search. Nothing here depends on the words that are printed.
import /src/board { Board }
import /src/brief { Brief }
import /src/plain_search
import /src/score { Score }
import /src/search
import /src/shape { Plywood }
import /src/test_flight { Allowances }
import /src/throw { Throw }

const birch = Plywood { thickness: 6.0, density: 680.0 }
const usual = Throw { speed: 24.0, spin: 10.0, tilt: 20.0, aim: 10.0, hand: :right }

// `best` is the winner's score. It's pinned because both searches would follow a slip in the
// physics.
data Case { name: Text, brief: Brief, seed: Int, generations: Size, best: Score }

const cases: List<Case> = [
  Case {
    name: "the usual search",
    brief: Brief { throw: usual, plywood: birch, reach: 15.0 },
    seed: 1,
    generations: 40,
    best: 719,
  },
  Case {
    name: "a long one, in which few trials win",
    brief: Brief {
      throw: Throw { ..usual, speed: 19.0, spin: 11.0, tilt: 28.0, hand: :left },
      plywood: Plywood { ..birch, thickness: 7.0 },
      reach: 25.0,
    },
    seed: -5,
    generations: 150,
    best: 2978,
  },
  Case {
    name: "a drop, in which scores tie",
    brief: Brief { throw: Throw { ..usual, speed: 0.0, spin: 0.0 }, plywood: birch, reach: 0.0 },
    seed: 2,
    generations: 60,
    best: 31,
  },
  Case {
    name: "a tumble, whose flights vary in length",
    brief: Brief { throw: Throw { ..usual, spin: 0.0 }, plywood: birch, reach: 1000.0 },
    seed: 3,
    generations: 15,
    best: 504_662,
  },
  Case {
    name: "an uncertain aim",
    brief: Brief { throw: usual, plywood: birch, reach: 15.0, allowances: Allowances { aim: 3.0 } },
    seed: 1,
    generations: 40,
    best: 1376,
  },
  Case {
    name: "a wind, and every allowance",
    brief: Brief {
      throw: Throw { ..usual, hand: :left, wind: 2.0, wind_from: 45.0 },
      plywood: birch,
      reach: 15.0,
      allowances: Allowances { gust: 1.0, aim: 3.0, carving: 0.3 },
    },
    seed: 4,
    generations: 30,
    best: 1344,
  },
  Case {
    name: "a board that most shapes are too big for, and uncertain carving",
    brief: Brief {
      throw: usual,
      plywood: birch,
      reach: 15.0,
      allowances: Allowances { carving: 0.3 },
      board: Board { longer: 350, shorter: 200 },
    },
    seed: 1,
    generations: 30,
    best: 1323,
  },
]

fn main() -> u8 {
  var problems = List<Text>()
  for Case { name, brief, seed, generations, best } in cases {
    plain = plain_search.evolve(seed, generations, genome => brief.score_alone(genome))
    if plain.winner.score != best {
      problems.push("{name}: the best score is {plain.winner.score}")
    }

    for cores in [1, 3, 8] {
      if search.run(brief, seed, generations, cores) != plain {
        problems.push("{name}: it isn't the plain outcome on {cores} cores")
      }
    }
  }

  for problem in problems { Console.print(problem) }
  if problems.is_empty() { 0 } else { 1 }
}
