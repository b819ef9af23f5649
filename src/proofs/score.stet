// Why a scorecard's bound holds, although its floats are rounded.
part of score

proof fn no_total_without(landings: [Landing?], index: Int, count: Int) {
  claim if 0 <= index < count and miss_at(landings, index) is none {
    total_miss(landings, count) is none
  }

  if count > 0 { no_total_without(landings, index, count - 1) }
}

proof fn flawless_has_no_faults(reach: Reach) {
  claim flawless.miss() == 0.0 and max(reach - flawless.reach, 0.0) == 0.0
}

proof fn flawless_costs_nothing(landings: [Landing?], reach: Reach) {
  require 3 <= landings.size <= 9
  require every landing in landings { identical(landing, some(flawless)) }
  claim score_of(landings, reach) == 0

  flawless_has_no_faults(reach)
  flawless_adds_nothing(landings, landings.size)
  if total_miss(landings, landings.size) is some(total) {
    no_faults_weigh_nothing(Faults.of(total, landings.size, flawless, reach))
  }
}

proof fn flawless_adds_nothing(landings: [Landing?], count: Int) {
  require 0 <= count <= landings.size, landings.size > 0
  require every landing in landings { identical(landing, some(flawless)) }
  claim total_miss(landings, count) is some(total) and total == 0.0

  flawless_has_no_faults(0.0)
  if count > 0 { flawless_adds_nothing(landings, count - 1) }
}

proof fn no_faults_weigh_nothing(faults: Faults) {
  require faults.total == 0.0, faults.shortfall == 0.0, 4.0 <= faults.shares <= 10.0
  claim faults.weight() == 0

  prove faults.millimetres() == 0.0
}

// Each of the first list's landings is either the second's, or flawless.
spec fn is_flattering(less: [Landing?], more: [Landing?]) -> Bool {
  3 <= less.size <= 9 and less.size == more.size and every i, landing in less {
    identical(landing, more[i]) or identical(landing, some(flawless))
  }
}

proof fn flawless_scores_no_more(less: [Landing?], more: [Landing?], reach: Reach) {
  require is_flattering(less, more)
  claim score_of(less, reach) <= score_of(more, reach)

  flawless_has_no_faults(reach)
  flawless_adds_no_more(less, more, more.size)
  if total_miss(less, less.size) is some(a) and total_miss(more, more.size) is some(b) {
    if less[0] is some(x) and more[0] is some(y) {
      more_weighs_more(Faults.of(a, less.size, x, reach), Faults.of(b, more.size, y, reach))
    }
  }
}

proof fn flawless_adds_no_more(less: [Landing?], more: [Landing?], count: Int) {
  require is_flattering(less, more), 0 <= count <= more.size
  claim if total_miss(more, count) is some(high) {
    total_miss(less, count) is some(low) and 0.0 <= low <= high <= F64(count + 1) * 2e40
  }

  flawless_has_no_faults(0.0)
  if count > 0 {
    flawless_adds_no_more(less, more, count - 1)
    if total_miss(less, count - 1) is some(a) and total_miss(more, count - 1) is some(b) {
      if miss_at(less, count - 1) is some(x) and miss_at(more, count - 1) is some(y) {
        sums_keep_order(a, b, x, y, count)
      }
    }
  }
}

proof fn sums_keep_order(a: F64, b: F64, x: F64, y: F64, count: Int) {
  require 1 <= count <= 9, 0.0 <= a <= b <= F64(count) * 2e40, 0.0 <= x <= y <= 1e40
  claim 0.0 <= a + x <= b + y <= F64(count + 1) * 2e40

  prove 0.0 <= b <= 2e41
  prove b + y <= F64(count + 1) * 2e40 by { cases count }
}

proof fn more_weighs_more(less: Faults, more: Faults) {
  require 0.0 <= less.total <= more.total <= 1e42
  require identical(less.shares, more.shares), 4.0 <= more.shares <= 10.0
  require if 0.0 <= more.shortfall <= 1e40 { 0.0 <= less.shortfall <= more.shortfall }
  claim less.weight() <= more.weight()

  if 0.0 <= more.shortfall <= 1e40 {
    prove 0.0 <= less.miss() <= more.miss() <= 3e41
    prove 0.0 <= less.millimetres() <= more.millimetres() <= 1e45
    rounding_keeps_order(less.millimetres(), more.millimetres())
  }
}

proof fn rounding_keeps_order(less: F64, more: F64) {
  require 0.0 <= less <= more <= 1e45
  claim (less.round().to_int(0, worst) else worst) <= (more.round().to_int(0, worst) else worst)

  prove 0.0 <= less.round() <= more.round()
}
