// These tests run the real main on a simulated machine.
import server/scenarios { read_file, run_command }
import ./plain_search
import ./samples { design_for }

fn with_tool(scene: fn()) { scenarios.run(main, autostart: false, scene) }

const every_option = "--speed 21 --spin 9 --tilt 25 --hand left --aim 8 --reach 12 --thickness 5"
  + " --density 600 --wind 1.5 --wind-from -30 --gust 0.5 --aim-error 2 --carving-error 0.1"
  + " --board 160x260 --generations 1 --seed 7 --paper letter mine.pdf"

// What `every_option` should give.
fn expected_design() -> Design {
  brief = Brief {
    throw: Throw {
      speed: 21.0,
      spin: 9.0,
      tilt: 25.0,
      aim: 8.0,
      hand: :left,
      wind: 1.5,
      wind_from: -30.0,
    },
    plywood: Plywood { thickness: 5.0, density: 600.0 },
    reach: 12.0,
    allowances: Allowances { gust: 0.5, aim: 2.0, carving: 0.1 },
    board: Board { longer: 260, shorter: 160 },
  }

  outcome = plain_search.evolve(7, 1, genome => brief.score_alone(genome))
  design_for(brief, outcome.winner.genome)
}

test "it reports and draws the winner for the options that were given" with scenarios {
  design = expected_design()
  expect design.shape.is_shrunk()
  with_tool(() => {
    run = run_command(every_option)
    expect run.exit_code == 0 and run.stderr == ""
    expect run.stdout.contains("compared 64 shapes")
    expect run.stdout.contains(report.path_text(design.path))
    expect run.stdout.contains(report.summary(design).join("\n") + "\n" + report.verdict(design))

    tests = report.test_report(design) else panic("it has a wind")
    expect run.stdout.contains("\n\n{tests.allowed}\n{tests.table.join("\n")}\n{tests.worst}\n\n")
    expect read_file("mine.pdf") == pdf.document(Paper.letter.size, booklet.pages(design, :letter))
  })
}

test "it fails if the templates can't be saved" with scenarios {
  with_tool(() => {
    run = run_command("--generations 0 missing/mine.pdf")
    expect run.exit_code == 1 and run.stdout == ""
    expect run.stderr.contains("the templates weren't saved")
  })
}

test "a command with no file is refused" with scenarios {
  with_tool(() => {
    run = run_command("--speed 20")
    expect run.exit_code == 2 and run.stdout == ""
    expect run.stderr.contains("FILE")
  })
}

test "a number that's out of range is refused by its option's name" with scenarios {
  with_tool(() => {
    for arguments in [
      "--speed -1",
      "--speed NaN",
      "--spin 51",
      "--tilt 91",
      "--aim Infinity",
      "--hand both",
      "--thickness 1",
      "--thickness 1.9",
      "--density 0",
      "--reach -1",
      "--generations -1",
      "--wind -0.1",
      "--wind 20.5",
      "--wind NaN",
      "--wind-from 181",
      "--wind-from -181",
      "--gust -1",
      "--gust 10.1",
      "--aim-error -1",
      "--aim-error 21",
      "--carving-error -0.1",
      "--carving-error 1.1",
      "--board 249x249",
      "--board 149x600",
      "--board 3001x400",
      "--board 700.5x350",
      "--board 350",
      "--board 350x",
      "--board x200",
      "--board 350X200",
      "--board 350*200",
      "--board 350x200x6",
      "--board 350x200mm",
      "--board +350x200",
      "--board 350x-200",
      "--board -350x200",
      "--board 1e3x200",
      "--board 99999999999999999999x200",
    ] {
      run = run_command("{arguments} mine.pdf")
      expect run.exit_code == 2 and run.stdout == ""
      expect run.stderr.contains(arguments.cut(' ').0)
      expect read_file("mine.pdf") is none
    }

    expect run_command("mine.pdf --wind 20.5").stderr.contains("from 0 to 20 ")
  })
}
