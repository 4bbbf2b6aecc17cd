// Why `is_explained` only has to try the answers that were given, and not every flat answer.
part of suspects

proof fn only_given_answers_matter(missed: Int, verdicts: [Verdict]) {
  require not verdicts.is_empty()

  claim (every flat: Effect { missed < flat_miss(flat, verdicts) })
    == verdicts.all(given => missed < flat_miss(given.rating, verdicts))

  prove every flat: Effect {
    any given in verdicts {
      flat_miss(given.rating, verdicts) <= flat_miss(flat, verdicts)
    }
  } by {
    a_given_answer_is_as_close(flat, verdicts)
  }
}

// Of all the answers that could be given to every rat, the closest is one that was really given.
proof fn a_given_answer_is_as_close(flat: Effect, verdicts: [Verdict]) {
  require not verdicts.is_empty()

  claim any given in verdicts {
    flat_miss(given.rating, verdicts) <= flat_miss(flat, verdicts)
  }

  if verdicts.all(verdict => verdict.rating != flat) {
    is_straight_between_answers(flat, verdicts)
    step = if flat_miss(flat + 1, verdicts) <= flat_miss(flat, verdicts) { 1 } else { -1 }
    downhill_leads_to_an_answer(flat + step, step, verdicts)
  }
}

proof fn downhill_leads_to_an_answer(flat: Int, step: Int, verdicts: [Verdict]) {
  require not verdicts.is_empty() and (step == 1 or step == -1)
  require flat_miss(flat, verdicts) <= flat_miss(flat - step, verdicts)

  claim any given in verdicts {
    flat_miss(given.rating, verdicts) <= flat_miss(flat, verdicts)
  }

  decreases max(0, 101 - flat * step)

  // Past the end of the scale, every step is uphill.
  if flat * step <= 100 and verdicts.all(verdict => verdict.rating != flat) {
    is_straight_between_answers(flat, verdicts)
    downhill_leads_to_an_answer(flat + step, step, verdicts)
  }
}

proof fn is_straight_between_answers(flat: Int, verdicts: [Verdict]) {
  require every verdict in verdicts { verdict.rating != flat }

  claim flat_miss(flat - 1, verdicts) + flat_miss(flat + 1, verdicts)
    == 2 * flat_miss(flat, verdicts)
}
