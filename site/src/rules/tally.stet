// Adds up a class's reports.
import ./piles { Effect }
import ./summary { Summary }
import ./trust { Trust }

pub fn with_trust(reports: [Summary], trust: Trust) -> Int {
  reports.count(report => Trust.from_ratings(report.useless, report.stingy) == trust)
}

// This is twice the median, so that one that's halfway between two ratings isn't rounded.
pub fn median_in_halves(ratings: [Effect]) -> Int {
  require not ratings.is_empty()

  sorted = ratings.sorted()
  sorted[(sorted.size - 1) / 2] + sorted[sorted.size / 2]
}
