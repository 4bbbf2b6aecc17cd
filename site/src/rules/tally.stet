// Adds up a class's reports.
import ./habits { Habit, Pull }
import ./piles { Effect, Episode }
import ./summary { Summary }
import ./trust { Trust }

pub fn with_trust(reports: [Summary], trust: Trust) -> Int {
  reports.count(report => Trust.from_ratings(report.useless, report.stingy) == trust)
}

pub fn with_pull(reports: [Summary], pile: Episode, pull: Pull?) -> Int {
  reports.count(report => report.pulls[Int(pile)] == pull)
}

pub fn given_alone(reports: [Summary], habit: Habit) -> Int {
  reports.count(report => report.habits == [habit])
}

pub fn given_among_others(reports: [Summary], habit: Habit) -> Int {
  reports.count(report => report.habits.size > 1 and report.habits.has(habit))
}

pub fn given_several(reports: [Summary]) -> Int { reports.count(report => report.habits.size > 1) }
pub fn given_none(reports: [Summary]) -> Int { reports.count(report => report.habits.is_empty()) }

// Each pupil is in just one figure for their trust, one for each pile, and one for the habits.
pub proof fn everyone_counts_once(reports: [Summary], pile: Episode) {
  claim Trust.all.sum(trust => with_trust(reports, trust)) == reports.size
  claim Pull.all.sum(pull => with_pull(reports, pile, pull)) + with_pull(reports, pile, none)
    == reports.size
  claim Habit.all.sum(habit => given_alone(reports, habit))
      + given_several(reports)
      + given_none(reports)
    == reports.size
}

// This is twice the median, so that one that's halfway between two ratings isn't rounded.
pub fn median_in_halves(ratings: [Effect]) -> Int {
  require not ratings.is_empty()

  // No more than half of the class is on either side of it.
  claim 2 * ratings.count(rating => 2 * rating < result) <= ratings.size
  claim 2 * ratings.count(rating => 2 * rating > result) <= ratings.size

  sorted = ratings.sorted()
  sorted[(sorted.size - 1) / 2] + sorted[sorted.size / 2]
}
