import random
import ./casting
import ./piles { Piles, Tens, Tenths }

fn verdict(rings: Tens, after_bell: Tenths, after_silence: Tenths, rating: Effect) -> Verdict {
  var rng = random.new(0)
  Verdict { rat: Rat.deal(Piles.from_rates(rings, after_bell, after_silence), edit rng), rating }
}

fn attention_to_each(verdicts: [Verdict]) -> List<Pull?> {
  Episode.all.map(pile => attention(pile, verdicts))
}

test "every habit fits before anyone has answered" {
  expect fitting([]) == Habit.all
  expect not is_explained([])
}

test "a habit is ruled out at 40 points behind, and not at 39" {
  // The Experimenter says 0 for this bell, and the Bell Watcher from 30 to 60.
  expect still_fits(:experimenter, [verdict(3, 8, 8, 39)])
  expect not still_fits(:experimenter, [verdict(3, 8, 8, 40)])
}

test "misses add up over rats, and the closest habit comes first" {
  verdicts = [verdict(3, 8, 8, 60), verdict(1, 2, 8, -60), verdict(1, 9, 1, 80)]
  expect Habit.all.map(habit => total_miss(habit, verdicts)) == [120, 0, 70, 40, 175, 30, 60]
  expect fitting(verdicts) == [Habit.bell_watcher, Habit.scorekeeper]
}

test "the openers can leave the Forecaster alone, or among five" {
  bold = [verdict(3, 8, 8, 80), verdict(1, 5, 1, 50)]
  expect Habit.all.map(habit => total_miss(habit, bold)) == [58, 70, 0, 55, 100, 50, 90]
  expect fitting(bold) == [Habit.forecaster]

  cautious = [verdict(3, 8, 8, 60), verdict(1, 5, 1, 25)]
  expect Habit.all.map(habit => total_miss(habit, cautious)) == [13, 25, 0, 10, 55, 35, 60]
  expect fitting(cautious)
    == [Habit.forecaster, :treat_tracer, :collector, :bell_watcher, :scorekeeper]
}

test "a pile is only called heeded or ignored if all the habits that fit agree" {
  var verdicts = [verdict(3, 8, 8, 60), verdict(1, 2, 8, -60), verdict(1, 9, 1, 80)].list()
  expect attention_to_each(verdicts) == [:raises, :lowers, none, none]

  verdicts.push(verdict(1, 9, 9, 80))
  expect attention_to_each(verdicts) == [:raises, :lowers, :ignored, :ignored]
}

test "the same answer for every rat shows no habit" (rating: Effect) {
  verdicts = [verdict(3, 8, 8, rating), verdict(3, 9, 7, rating), verdict(2, 9, 9, rating)]
  expect not is_explained(verdicts)
  expect attention_to_each(verdicts) == [none, none, none, none]
}

test "answers that are far from every habit show none" {
  expect not is_explained([verdict(3, 8, 8, -40), verdict(1, 2, 8, 100), verdict(3, 9, 1, -20)])
}

test "a habit may miss by 18 points a rat, and no more" {
  // The Bell Watcher is closest, with bands of -80 to -40, 40 to 80, and 30 to 60.
  fitted: List<Verdict> = [verdict(1, 1, 9, -100), verdict(1, 9, 9, 100)]
  expect is_explained(fitted + [verdict(3, 8, 8, 74)])
  expect not is_explained(fitted + [verdict(3, 8, 8, 75)])
}

// These are the owner's seven formulas, apart from the code's own list of habits and their pulls.
type Way =
  | collector
  | bell_watcher
  | forecaster
  | treat_tracer
  | optimist
  | scorekeeper
  | experimenter

// Gives the top and the bottom of a fraction, from the four piles' counts.
fn Way.fraction(self, counts: [Int]) -> (Int, Int) {
  (a, b, c, d) = (counts[0], counts[1], counts[2], counts[3])
  match self {
    :collector => (a, 40)
    :bell_watcher => (a - b, a + b)
    :forecaster => (a, a + b)
    :treat_tracer => (a - c, a + c)
    :optimist => (a + c - 20, 20)
    :scorekeeper => (a + d - b - c, 40)
    :experimenter => (a * (c + d) - c * (a + b), (a + b) * (c + d))
  }
}

// What one more episode in this pile does to the formula.
fn Way.pull(self, pile: Episode) -> Pull {
  (was, was_below) = @fraction([5, 5, 5, 5])
  (now, now_below) = @fraction(Episode.all.map(it => if it == pile { 6 } else { 5 }))
  change = now * was_below - was * now_below
  if change > 0 { :raises } else if change < 0 { :lowers } else { :ignored }
}

type Boldness = Int where 50 <= it <= 100

test "whichever formula someone keeps to, they're never told a wrong pile" (
  seed: casting.Seed,
  way: Way,
  percents: [Boldness; 6],
) {
  var verdicts = List<Verdict>()
  for percent in percents {
    rat = casting.next_rat(seed, verdicts)
    (above, below) = way.fraction(Episode.all.map(pile => rat.piles.count(pile)))
    verdicts.push(Verdict { rat, rating: 100 * above / below * percent / 100 })
  }

  for pile in Episode.all {
    told = attention(pile, verdicts)
    expect told is none or told == way.pull(pile)
  }
}
