import cli
import cores
import io
import ./board { Board }
import ./booklet
import ./brief { Brief }
import ./design { Design }
import ./pdf
import ./report
import ./score { Reach }
import ./search
import ./shape { Density, Hand, Plywood, Thickness }
import ./templates { Paper }
import ./test_flight { AimError, Allowances, CarvingError, Gust }
import ./throw { Angle, Bearing, Speed, Spin, Throw, WindSpeed }

// Breeds a plywood boomerang to suit your throw, and makes full-size templates for carving it.
data Options {
  file: cli.File,  // the PDF to save the templates in
  speed: Speed = 24.0,  // how fast you throw, in metres a second
  spin: Spin = 10.0,  // turns a second as it leaves your hand
  tilt: Angle = 20.0,  // degrees from upright, leaning away from your head
  hand: Hand = :right,  // the hand that you throw with
  aim: Angle = 10.0,  // degrees above the horizon
  reach: Reach = 15.0,  // how many metres out it should fly, at least
  thickness: Thickness = 6.0,  // of your plywood, in millimetres
  density: Density = 680.0,  // of your plywood, in kg/m3
  board: Board?,  // the sides of your offcut in whole millimetres, such as 350x200
  wind: WindSpeed = 0.0,  // in metres a second
  wind_from: Bearing = 45.0,  // degrees from straight ahead, positive away from your throwing hand
  gust: Gust = 0.0,  // how much the wind may rise or fall, in metres a second
  aim_error: AimError = 0.0,  // how many degrees high or low you may aim
  carving_error: CarvingError = 0.0,  // how many millimetres off an underside bevel's depth may be
  generations: Size = 40,  // how long to breed
  seed: Int = 1,  // another number gives another boomerang
  paper: Paper = :a4,  // the size of your printer's pages
}

Options is cli.Cli {
  file as "FILE", hand as "--hand", board as "--board NxN", paper as "--paper"
}

fn Options.brief(self) -> Brief {
  Brief {
    throw: Throw {
      speed: @speed,
      spin: @spin,
      tilt: @tilt,
      aim: @aim,
      hand: @hand,
      wind: @wind,
      wind_from: @wind_from,
    },
    plywood: Plywood { thickness: @thickness, density: @density },
    reach: @reach,
    allowances: Allowances { gust: @gust, aim: @aim_error, carving: @carving_error },
    board: @board,
  }
}

fn main() -> u8 {
  // What's drawn is the search's winner, flown with the throw that it was bred for. The landings
  // that are listed are the ones that gave it its score.
  claim before booklet.pages(drawn, _) {
    any search.run(asked, _, _, _) returned found {
      identical(drawn.brief, asked)
        and identical(drawn.shape, asked.shape(found.winner.genome))
        and identical(drawn.landings, asked.landings(found.winner.genome))
        and score.score_of(drawn.landings, asked.reach) == found.winner.score
    }
  }

  options = cli.read<Options>("boomerang") catch e { return cli.report(e) }
  brief = options.brief()
  outcome = search.run(brief, options.seed, options.generations, cores.count())
  design = Design.flown(brief, outcome.winner.genome)
    else return io.report(1, "boomerang: no shape's flight could be followed to the ground")

  // This checks the winner's flights against this processor's own vector instructions.
  if score.score(design.landings, brief.reach) != outcome.winner.score {
    panic("the winner flew differently in a batch than it does alone")
  }

  pages = booklet.pages(design, options.paper)

  // Unlike `io.save`, this refuses /dev/stdout and its like, where the PDF would meet the report.
  io.save_with(options.file.path(), add => add(pdf.document(options.paper.size, pages))) catch e {
    return io.report(1, "boomerang: the templates weren't saved: {e}")
  }

  Console.print(report.terminal_text(outcome, design, pages.size))
  0
}
