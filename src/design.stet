// A shape together with its flights. All that's printed comes from a Design, so a shape can't be
// shown beside another one's landing.
import parallel
import ./board { Blank }
import ./body { Body }
import ./brief { Brief }
import ./flight { Landing, Waypoint }
import ./shape { Genome, Shape }

// `landing` and `path` are the planned flight's. `landings` has one for each of the test flights.
pub type Design {
  pub readonly brief: Brief,
  pub readonly genome: Genome,
  pub readonly shape: Shape,
  pub readonly landing: Landing,
  pub readonly path: List<Waypoint>,
  pub readonly landings: List<Landing?>,
}
  claim identical(@shape, @brief.shape(@genome)) and identical(@landings, @brief.landings(@genome))
  claim flight.fly(Body(@shape), @brief.throw) is some(flown) and identical(flown, @landing)
  claim identical(@path, flight.path(Body(@shape), @brief.throw))
  claim if @brief.board is some(board) {
    Blank(@shape).longer <= board.longer and Blank(@shape).shorter <= board.shorter
  }

// Flies the shape alone, in the plain version. Returns none if the planned flight doesn't end.
pub fn Design.flown(brief: Brief, genome: Genome) -> Design? {
  claim if result is some(design) {
    identical(design.brief, brief)
      and identical(design.genome, genome)
      and identical(design.shape, brief.shape(genome))
  }

  // However badly it misses, it isn't refused.
  claim (result is none) == (flight.fly(Body(brief.shape(genome)), brief.throw) is none)

  shape = brief.shape(genome)
  if brief.board is some(board) and not board.has_room_for(Blank(shape)) {
    panic("a shape is shrunk until it fits the board")
  }

  (landings, path) = parallel.both_complete(
    () => brief.landings_alone(genome),
    () => flight.path(Body(shape), brief.throw),
  )

  prove identical(landings[0], flight.fly(brief.body(genome), brief.throw))
  prove identical(brief.body(genome), Body(shape))
  Design { brief, genome, shape, landing: try landings[0], path, landings }
}
