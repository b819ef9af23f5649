// Runs a search on all cores. Each has a batch, and returns to the agenda whenever a flight ends.
// The order in which they do can change how soon the outcome comes, but not what it is.
import parallel
import ./agenda { Agenda, Order, Ticket }
import ./batch { Batch }
import ./brief { Brief }
import ./evolution { Outcome }
import ./model
import ./rows { Lane, lane_count }

// The agenda has too few flights to keep any more busy.
const most_crews = 8

// A crew checks in after this many tries even if nothing has landed, to drop any unwanted flights.
const tries_per_shift = 128

pub fn run(brief: Brief, seed: Int, generations: Size, cores: Int) -> Outcome {
  require cores > 0
  claim model.is_outcome(result, brief, seed, generations)
  claim result.is_steady(generations)
  claim result.winner.score == brief.own_score(result.winner.genome)

  crew_count = min(cores, most_crews)
  office = parallel.work_through(
    Office {
      agenda: Agenda(brief, seed, generations),
      crews: List.filled(crew_count, Crew { brief }),
    },
    at_once: crew_count,
    next: office => office.send_out(),
    run: crew => crew.after_shift(),
    finish: (office, crew) => office.check_in(crew),
  )

  // A proof can't follow `work_through`, and only knows the claims of the types that it passes on.
  if not office.agenda.brief.is_exactly(brief)
      or (office.agenda.seed, office.agenda.generations) != (seed, generations) {
    panic("it returns the agenda that it was given")
  }

  office.agenda.outcome() else panic("an open trial has a flight to launch, or one in the air")
}

// A batch, and the flight that's in each of its lanes. A crew goes out with orders to launch, and
// brings them back with their bodies filled in.
type Crew {
  brief: Brief,
  batch: Box<Batch> = Box.of(Batch()),  // These are too large to move about.
  tickets: List<Ticket?> = List.filled(lane_count, none),
  orders: List<Order?> = List.filled(lane_count, none),
}
  // Each lane will land just where its ticket's flight would alone.
  claim @tickets.size == lane_count and every k in 0..lane_count {
    if @tickets[k] is some(ticket) {
      identical(@batch.fate(k), @brief.landing(ticket.genome, ticket.test))
    }
  }

  claim every slot in @orders {
    if slot is some(order) { order.has_own_body(@brief) }
  }

fn Crew.after_shift(take self) -> Crew {
  for k in 0..lane_count { @launch(k) }
  @batch.advance(tries_per_shift)
  self
}

// Carries out a lane's order, if it has one.
fn Crew.launch(edit self, k: Lane) {
  edit order = @orders[k] else return
  body = order.body else @brief.body_for(order.ticket.genome, order.ticket.test)
  @batch.launch(k, body, @brief.throw_for(order.ticket.test))
  @tickets[k] = order.ticket
  order.body = body
}

fn Crew.has_work(self) -> Bool {
  @tickets.any(ticket => ticket is not none) or @orders.any(order => order is not none)
}

// All that the cores share. `crews` has those that are between shifts.
type Office { agenda: Agenda, crews: List<Crew> }
  claim every crew in @crews { identical(crew.brief, @agenda.brief) }

// Fills a crew's lanes, and returns it unless it has nothing to fly. The latest to check in is
// tried first, so that it stays on its core.
fn Office.send_out(edit self) -> Crew? {
  for i in reverse 0..@crews.size {
    edit crew = @crews[i]
    for k in 0..lane_count {
      if crew.tickets[k] is some(ticket) and @agenda.wants(ticket) { continue }

      crew.tickets[k] = none
      crew.orders[k] = @agenda.take_order()
    }

    if crew.has_work() { return @crews.swap_remove(i) }
  }

  none
}

fn Office.check_in(edit self, take crew: Crew) {
  if not crew.brief.is_exactly(@agenda.brief) { panic("only the crews that went out come back") }

  for k in 0..lane_count {
    if crew.orders[k] is some(order) {
      if order.body is some(body) { @agenda.keep_body(order.ticket, body) }
      crew.orders[k] = none
    }

    if crew.batch.progress[k] is :ended(landing) and crew.tickets[k].take() is some(ticket) {
      @agenda.report(ticket, landing)
    }
  }

  @crews.push(crew)
}
