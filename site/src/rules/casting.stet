// Chooses each rat of a session: two openers, and then rats that tell habits apart.
import random
import ./habits { Habit }
import ./piles { Piles, Tenths, all_piles }
import ./rat { Rat }
import ./session { rats_per_session }
import ./suspects { Verdict, total_miss }

part proofs/casting
part proofs/telling

pub const seed_count = 1_000_000
pub type Seed = Int where 0 <= it < seed_count

pub const opener_count = 2

// A wider gap than this settles a pair no better. Without the limit, only extreme bells would win.
const decisive_gap = 50

// The openers are a generous bell that's useless and a stingy one that works, in either order.
pub fn useless_turn(seed: Seed) -> Int { seed % opener_count }
pub fn stingy_turn(seed: Seed) -> Int { 1 - useless_turn(seed) }

// The same seed and answers always give the same rat, so those are all that a link has to hold.
pub fn next_rat(seed: Seed, verdicts: [Verdict]) -> Rat {
  proved require verdicts.size < rats_per_session

  claim if verdicts.size == useless_turn(seed) {
    result.piles.is_generous_but_useless() and result.piles.rings() == 30
  }

  claim if verdicts.size == stingy_turn(seed) {
    result.piles.bell_rate() <= 50 and result.piles.effect() >= 30
  }

  claim if verdicts.size >= opener_count {
    is_most_telling(result.piles, verdicts) and tells_two_apart(result.piles, contenders(verdicts))
  }

  var rng = random.stream(seed, verdicts.size)
  piles = if verdicts.size == useless_turn(seed) {
    rate = Tenths(rng.between(7, 9))
    Piles.from_rates(3, rate, rate)
  } else if verdicts.size == stingy_turn(seed) {
    Piles.from_rates(1, rng.between(4, 5), 1)
  } else {
    most_telling(verdicts, edit rng)
  }

  Rat.deal(piles, edit rng)
}

// These are the habits that still fit. If only one does, it has to face its nearest rival.
pub fn contenders(verdicts: [Verdict]) -> List<Habit> {
  claim result.size >= 2 and result.all_distinct(habit => habit)
  claim every habit: Habit {
    if suspects.still_fits(habit, verdicts) { result.has(habit) }
  }

  // A habit that's been ruled out is only ever there as the rival of a lone one.
  claim every habit in result {
    suspects.still_fits(habit, verdicts) or (result.size == 2 and habit == result[1])
  }

  claim if not suspects.still_fits(result[1], verdicts) {
    every other: Habit {
      other == result[0] or total_miss(result[1], verdicts) <= total_miss(other, verdicts)
    }
  }

  fitting = suspects.fitting(verdicts)
  if fitting.size >= 2 { fitting } else { suspects.ranked(verdicts)[..2].list() }
}

// How many points lie between the answers that two habits might give.
pub spec fn distance(piles: Piles, one: Habit, other: Habit) -> Int {
  one.band(piles).gap(other.band(piles))
}

// No gap counts for more than 50 points.
spec fn points(piles: Piles, one: Habit, other: Habit) -> Int {
  opaque

  claim result == min(distance(piles, other, one), 50)
  claim if one == other { result == 0 }

  min(distance(piles, one, other), 50)
}

// Each pair of these habits counts once.
spec fn pair_points(piles: Piles, habits: [Habit], one: Habit, other: Habit) -> Int {
  is_counted = Int(one) < Int(other) and habits.has(one) and habits.has(other)
  if is_counted { points(piles, one, other) } else { 0 }
}

// This is what `separation` has to give, whatever order the habits are listed in.
pub spec fn score(piles: Piles, habits: [Habit]) -> Int {
  Habit.all.sum(one => Habit.all.sum(other => pair_points(piles, habits, one, other)))
}

// Adds up how far apart each pair of habits would rate these piles.
pub fn separation(piles: Piles, habits: [Habit]) -> Int {
  proved require habits.all_distinct(habit => habit)

  claim result == score(piles, habits)
  claim never panics

  proof pigeonhole(habits, habit => habit, Habit.all)
  proof each_pair_counts_twice(piles, habits)

  habits.sum(one => habits.sum(other => {
    min(one.band(piles).gap(other.band(piles)), decisive_gap)
  })) / 2
}

// No two rats have the same effect, or a good judge would get one useless bell after another.
pub spec fn is_new(piles: Piles, verdicts: [Verdict]) -> Bool {
  every verdict in verdicts { verdict.rat.piles.effect() != piles.effect() }
}

fn candidates(verdicts: [Verdict]) -> List<Piles> {
  claim every piles: Piles { result.has(piles) == is_new(piles, verdicts) }

  all_piles().filter(piles => verdicts.all(verdict => verdict.rat.piles.effect() != piles.effect()))
}

// The effect is new to this player, and no rat with a new effect would separate the contenders
// more.
pub spec fn is_most_telling(piles: Piles, verdicts: [Verdict]) -> Bool {
  habits = contenders(verdicts)
  is_new(piles, verdicts) and every other: Piles {
    if is_new(other, verdicts) { score(other, habits) <= score(piles, habits) }
  }
}

// Being the best isn't enough: two of the habits have to disagree about it by 10 points or more.
pub spec fn tells_two_apart(piles: Piles, habits: [Habit]) -> Bool {
  any one in habits {
    any other in habits { distance(piles, one, other) >= 10 }
  }
}

fn most_telling(verdicts: [Verdict], edit rng: random.Rng) -> Piles {
  proved require verdicts.size < rats_per_session

  claim is_most_telling(result, verdicts) and tells_two_apart(result, contenders(verdicts))
  claim never panics

  habits = contenders(verdicts)
  proof a_telling_rat_is_left(habits, verdicts)
  var shuffled = candidates(verdicts)

  // The shuffle breaks ties, so that two people with one habit meet different rats.
  rng.shuffle(edit shuffled)
  best =
    shuffled.max_by(piles => separation(piles, habits)) else panic("every effect has been seen")
  proof some_pair_is_apart(best, habits)
  best
}
