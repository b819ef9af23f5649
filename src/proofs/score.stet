// Why a scorecard's bound holds, although its floats are rounded.
part of score

proof fn flawless_costs_nothing(reach: Reach) {
  claim flawless.miss() == 0.0 and max(reach - flawless.reach, 0.0) == 0.0
  claim score_of([some(flawless); flights_per_shape], reach) == 0

  no_faults_weigh_nothing(Faults.of(flawless, flawless, flawless, reach))
}

proof fn no_faults_weigh_nothing(faults: Faults) {
  require faults.main == 0.0, faults.soft == 0.0, faults.hard == 0.0, faults.shortfall == 0.0
  claim faults.weight() == 0

  prove faults.millimetres() == 0.0
}

proof fn more_weighs_more(less: Faults, more: Faults) {
  require if more.are_distances() {
    0.0 <= less.main <= more.main
      and 0.0 <= less.soft <= more.soft
      and 0.0 <= less.hard <= more.hard
      and 0.0 <= less.shortfall <= more.shortfall
  }

  claim less.weight() <= more.weight()

  if more.are_distances() {
    prove 0.0 <= less.miss() <= more.miss() <= 1e41
    prove 0.0 <= less.millimetres() <= more.millimetres() <= 1e45
    rounding_keeps_order(less.millimetres(), more.millimetres())
  }
}

proof fn rounding_keeps_order(less: F64, more: F64) {
  require 0.0 <= less <= more <= 1e45
  claim (less.round().to_int(0, worst) else worst) <= (more.round().to_int(0, worst) else worst)

  prove 0.0 <= less.round() <= more.round()
}
