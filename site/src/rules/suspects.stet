// Works out which habits still fit someone's answers, and so which piles they attend to.
import json { Json }
import ./habits { Habit, Pull, pull }
import ./piles { Effect, Episode }
import ./rat { Rat }

part proofs/suspects

// A habit is ruled out once its misses total this many points more than the closest habit's.
pub const slack = 40

// If even the closest habit misses by more than this for each rat, it isn't a fair description.
const worst_fair_miss = 18

// A rat, and the rating that the player gave its bell.
pub data Verdict { rat: Rat, rating: Effect }
pub Verdict is Json

pub fn Verdict.miss(self, habit: Habit) -> Int { habit.band(@rat.piles).miss(@rating) }

pub fn total_miss(habit: Habit, verdicts: [Verdict]) -> Int {
  claim result == verdicts.sum(verdict => {
    band = habit.band(verdict.rat.piles)
    (verdict.rating - verdict.rating.clamp(band.low, band.high)).abs()
  })

  claim every verdict in verdicts { verdict.miss(habit) <= result }

  verdicts.sum(verdict => verdict.miss(habit))
}

// Every answer is one that someone with this habit might give.
spec fn keeps_to(habit: Habit, verdicts: [Verdict]) -> Bool {
  every verdict in verdicts { verdict.miss(habit) == 0 }
}

// Lists every habit, from the closest to the furthest.
pub fn ranked(verdicts: [Verdict]) -> List<Habit> {
  claim is_permutation(result, Habit.all) and result.all_distinct(habit => habit)
  claim every i in 1..result.size {
    total_miss(result[i - 1], verdicts) <= total_miss(result[i], verdicts)
  }

  claim every habit: Habit {
    total_miss(result[0], verdicts) <= total_miss(habit, verdicts)
  }

  Habit.all.sorted_by(habit => total_miss(habit, verdicts))
}

pub fn still_fits(habit: Habit, verdicts: [Verdict]) -> Bool {
  claim result == every other: Habit {
    total_miss(habit, verdicts) - total_miss(other, verdicts) < 40
  }

  // Someone who has answered just as a habit would is never told that it doesn't fit.
  claim if keeps_to(habit, verdicts) { result }

  // Nor are they told that another fits, if that one is far from even one of their answers.
  claim every kept: Habit {
    if keeps_to(kept, verdicts) and result {
      every verdict in verdicts { verdict.miss(habit) < 40 }
    }
  }

  prove every kept: Habit {
    if keeps_to(kept, verdicts) { total_miss(kept, verdicts) == 0 }
  }

  missed = total_miss(habit, verdicts)
  Habit.all.all(other => missed < total_miss(other, verdicts) + slack)
}

// Lists the habits that still fit, with the closest first.
pub fn fitting(verdicts: [Verdict]) -> List<Habit> {
  claim every habit: Habit { result.has(habit) == still_fits(habit, verdicts) }
  claim not result.is_empty()
  claim result[0] == ranked(verdicts)[0] and result.all_distinct(habit => habit)

  // The filter starts from every habit, and keeps the closest.
  prove every habit: Habit { ranked(verdicts).has(habit) }
  prove still_fits(ranked(verdicts)[0], verdicts)
  ranked(verdicts).filter(habit => still_fits(habit, verdicts))
}

// How far these answers are, in all, from giving the same one for every rat.
spec fn flat_miss(flat: Int, verdicts: [Verdict]) -> Int {
  verdicts.sum(verdict => (verdict.rating - flat).abs())
}

spec fn explains(habit: Habit, verdicts: [Verdict]) -> Bool {
  missed = total_miss(habit, verdicts)
  missed <= 18 * verdicts.size and every flat: Effect { missed < flat_miss(flat, verdicts) }
}

// Some habit is always the closest, even to answers that were made up. It only explains them if
// it's near, and if it does better than giving the same answer for every rat would have.
pub fn is_explained(verdicts: [Verdict]) -> Bool {
  claim result == any habit: Habit { explains(habit, verdicts) }

  if verdicts.is_empty() {
    prove flat_miss(0, verdicts) == 0
    return false
  }

  closest = ranked(verdicts)[0]
  missed = total_miss(closest, verdicts)
  proof only_given_answers_matter(missed, verdicts)
  prove every habit: Habit {
    if explains(habit, verdicts) { explains(closest, verdicts) }
  }

  is_near = missed <= worst_fair_miss * verdicts.size
  is_near and verdicts.all(flat => missed < verdicts.sum(it => (it.rating - flat.rating).abs()))
}

// The same answer for every rat shows no habit, and any other answers that keep to one do.
pub proof fn a_kept_habit_is_found(habit: Habit, verdicts: [Verdict]) {
  spec is_flat = every verdict in verdicts { verdict.rating == verdicts[0].rating }
  claim if is_flat { not is_explained(verdicts) }
  claim if keeps_to(habit, verdicts) and not is_flat { is_explained(verdicts) }

  if verdicts.is_empty() { return }
  if is_flat {
    prove flat_miss(verdicts[0].rating, verdicts) == 0
  } else if keeps_to(habit, verdicts) {
    prove total_miss(habit, verdicts) == 0
    prove every flat: Effect { flat_miss(flat, verdicts) > 0 }
  }
}

// Says what a pile does to someone's ratings. It's none unless every habit that fits agrees.
pub fn attention(pile: Episode, verdicts: [Verdict]) -> Pull? {
  claim every found: Pull {
    (result == found)
      == (is_explained(verdicts) and every habit: Habit {
        if still_fits(habit, verdicts) { pull(habit, pile) == found }
      })
  }

  // Someone who has kept to a habit is never told anything about a pile that isn't so of that
  // habit.
  claim every habit: Habit {
    if keeps_to(habit, verdicts) { result is none or result == pull(habit, pile) }
  }

  if not is_explained(verdicts) { return none }
  habits = fitting(verdicts)
  first = pull(habits[0], pile)
  if habits.all(habit => pull(habit, pile) == first) { first } else { none }
}
