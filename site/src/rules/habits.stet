// Seven ways that people judge a cause, and the ratings that each would give a bell.
import ./formulas { counts_of, formula }
import ./piles { Effect, Episode, Piles, episodes_per_rat }

// Links that have been sent depend on these cases' order, which breaks ties, and on a word for
// each, which `habit_word` in class_link.stet keeps for them.
pub table Habit | title: Str     | question: Str {
  collector     | "Collector"    | "How often did a ring and a treat come together?"
  bell_watcher  | "Bell Watcher" | "When the bell rang, did a treat follow?"
  forecaster    | "Forecaster"   | "How likely was a treat after a ring? Even half and half counts for the bell."
  treat_tracer  | "Treat Tracer" | "When a treat came, had the bell rung?"
  optimist      | "Optimist"     | "Were there plenty of treats, bell or no bell?"
  scorekeeper   | "Scorekeeper"  | "Did more episodes agree with the bell than disagree?"
  experimenter  | "Experimenter" | "Were treats likelier after a ring than after silence?"
}

// What a pile's episodes do to someone's faith in the bell. formulas.stet says exactly what that
// means. Links that have been sent depend on a word for each case, which `pull_word` in
// class_link.stet keeps for them.
pub type Pull = raises | lowers | ignored

pub table pull(habit: Habit, pile: Episode) -> Pull {
  _                             | :bell_treat                     => :raises
  :bell_watcher or :forecaster  | :bell_nothing                   => :lowers
  :treat_tracer                 | :silence_treat                  => :lowers
  :optimist                     | :silence_treat                  => :raises
  :scorekeeper or :experimenter | :bell_nothing or :silence_treat => :lowers
  :scorekeeper or :experimenter | :silence_nothing                => :raises
  _                             | _                               => :ignored
}

// The rating of someone who has this habit, and a perfect memory.
pub fn Habit.rating(self, piles: Piles) -> Effect {
  spec exact = formula(self, counts_of(piles))
  claim result == 100 * exact.above / exact.below

  match self {
    :collector => 100 * piles.bell_treat / episodes_per_rat
    :bell_watcher => balance(piles.bell_treat, piles.bell_nothing)
    :forecaster => piles.bell_rate()
    :treat_tracer => balance(piles.bell_treat, piles.silence_treat)
    :optimist => balance(piles.treats(), episodes_per_rat - piles.treats())
    :scorekeeper =>
      balance(piles.bell_treat + piles.silence_nothing, piles.bell_nothing + piles.silence_treat)
    :experimenter => piles.effect()
  }
}

// This is 100 if everything is in favor, -100 if everything is against, and 0 for a tie.
fn balance(in_favor: Int, against: Int) -> Effect {
  require in_favor > 0 and against > 0

  100 * (in_favor - against) / (in_favor + against)
}

// A stretch of the rating scale, with both of its ends.
pub data Band { low: Effect, high: Effect } where low <= high

// Cautious people stay near the middle of a scale, whatever they attend to. So a habit accounts for
// anything from half of its rating to all of it.
pub fn Habit.band(self, piles: Piles) -> Band {
  spec full = @rating(piles)
  claim (result.low, result.high) == if full >= 0 { (full / 2, full) } else { (full, full / 2) }

  bold = @rating(piles)
  cautious = bold / 2
  Band { low: min(cautious, bold), high: max(cautious, bold) }
}

// How many points a rating lies outside the band.
pub fn Band.miss(self, rating: Effect) -> Int {
  claim result >= 0
  claim (result == 0) == (@low <= rating <= @high)
  claim if rating < @low { rating + result == @low }
  claim if rating > @high { rating - result == @high }

  max(0, max(@low - rating, rating - @high))
}

// How many points lie between two bands.
pub fn Band.gap(self, other: Band) -> Int {
  claim (result == 0) == (@low <= other.high and other.low <= @high)
  claim if @high < other.low { @high + result == other.low }
  claim if other.high < @low { other.high + result == @low }

  // No answer can suit both bands: their misses add up to at least the gap.
  claim every rating: Effect { @miss(rating) + other.miss(rating) >= result }

  max(0, max(@low - other.high, other.low - @high))
}
