// Why a scorecard's bound holds, although its floats are rounded.
part of score

proof fn flawless_costs_nothing(landings: [Landing?], reach: Reach) {
  require 3 <= landings.size <= 9
  require every landing in landings { identical(landing, some(flawless)) }
  claim score_of(landings, reach) == 0
}

proof fn flawless_scores_no_more(less: [Landing?], more: [Landing?], reach: Reach) {
  require 3 <= less.size <= 9, less.size == more.size
  require every i, landing in less {
    identical(landing, more[i]) or identical(landing, some(flawless))
  }

  claim score_of(less, reach) <= score_of(more, reach)
}

proof fn rounding_keeps_order(less: F64, more: F64) {
  require 0.0 <= less <= more <= 1e45
  claim (less.round().to_int(0, worst) else worst) <= (more.round().to_int(0, worst) else worst)

  prove 0.0 <= less.round() <= more.round()
}
