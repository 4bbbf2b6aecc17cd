// Works out which habits still fit someone's answers, and so which piles they attend to.
import json { Json }
import ./habits { Habit, Pull, pull }
import ./piles { Effect, Episode }
import ./rat { Rat }

// A habit is ruled out once its misses total this many points more than the closest habit's.
pub const slack = 40

// If even the closest habit misses by more than this for each rat, it isn't a fair description.
const worst_fair_miss = 18

pub data Verdict { rat: Rat, rating: Effect }
pub Verdict is Json

pub fn Verdict.miss(self, habit: Habit) -> Int { habit.band(@rat.piles).miss(@rating) }

pub fn total_miss(habit: Habit, verdicts: [Verdict]) -> Int {
  verdicts.sum(verdict => verdict.miss(habit))
}

// Lists every habit, from the closest to the furthest.
pub fn ranked(verdicts: [Verdict]) -> List<Habit> {
  claim is_permutation(result, Habit.all)
  claim every i in 1..result.size {
    total_miss(result[i - 1], verdicts) <= total_miss(result[i], verdicts)
  }

  Habit.all.sorted_by(habit => total_miss(habit, verdicts))
}

pub fn still_fits(habit: Habit, verdicts: [Verdict]) -> Bool {
  // Someone who has answered just as a habit would is never told that it doesn't fit.
  claim if verdicts.all(verdict => verdict.miss(habit) == 0) { result }

  missed = total_miss(habit, verdicts)
  Habit.all.all(other => missed < total_miss(other, verdicts) + slack)
}

// Lists the habits that still fit, with the closest first.
pub fn fitting(verdicts: [Verdict]) -> List<Habit> {
  claim every habit: Habit { result.has(habit) == still_fits(habit, verdicts) }
  claim not result.is_empty()

  ranked(verdicts).filter(habit => still_fits(habit, verdicts))
}

// Some habit is always the closest, even to answers that were made up. It only explains them if
// it's near, and if it does better than giving the same answer for every rat would have.
pub fn is_explained(verdicts: [Verdict]) -> Bool {
  if verdicts.is_empty() { return false }
  missed = total_miss(ranked(verdicts)[0], verdicts)
  is_near = missed <= worst_fair_miss * verdicts.size
  is_near and verdicts.all(flat => missed < verdicts.sum(it => (it.rating - flat.rating).abs()))
}

// Says what a pile does to someone's ratings. It's none unless every habit that fits agrees.
pub fn attention(pile: Episode, verdicts: [Verdict]) -> Pull? {
  claim if result is some(found) {
    every habit: Habit {
      if still_fits(habit, verdicts) { pull(habit, pile) == found }
    }
  }

  if not is_explained(verdicts) { return none }
  habits = fitting(verdicts)
  first = pull(habits[0], pile)
  if habits.all(habit => pull(habit, pile) == first) { first } else { none }
}
