import ./playing

// Plays six rats as someone with this habit, whose answers are scaled and then jittered.
fn play(seed: Seed, habit: Habit, percent: Int, jitter: Int) -> List<Verdict> {
  var verdicts = List<Verdict>(), rng = random.new(seed)
  for _ in 0..6 {
    rat = next_rat(seed, verdicts)
    rating = habit.rating(rat.piles) * percent / 100 + rng.between(-jitter, jitter)
    verdicts.push(Verdict { rat, rating: rating.clamp(-100, 100) })
  }

  verdicts
}

test "anyone who keeps to one habit is left with just that one" (seed: Seed) {
  for habit in Habit.all {
    for percent in [50, 100] {
      verdicts = play(seed, habit, percent, 0)
      expect suspects.fitting(verdicts) == [habit] and suspects.is_explained(verdicts)
    }
  }
}

test "so is anyone whose caution varies, and who answers in the slider's steps of 5" (seed: Seed) {
  var rng = random.new(seed)
  for habit in Habit.all {
    var verdicts = List<Verdict>()
    for _ in 0..6 {
      rat = next_rat(seed, verdicts)
      meant = habit.rating(rat.piles) * rng.between(50, 100) / 100
      verdicts.push(Verdict { rat, rating: (meant + 2).floor_div(5) * 5 })
    }

    expect suspects.fitting(verdicts) == [habit] and suspects.is_explained(verdicts)
  }
}

test "a habit still shows through answers that are up to 15 points out" {
  for habit in Habit.all {
    for seed in 0..20 {
      expect suspects.fitting(play(seed, habit, 75, 15))[0] == habit
    }
  }
}

test "answers that are made up seldom pass for a habit" {
  explained = List.filled_by(100, seed => suspects.is_explained(play(seed, :collector, 0, 100)))
  expect explained.count(it => it) <= 15
}

// There are always effects left to choose from, so even the best rat is never a useless question.
test "any two habits disagree by 10 points at six different effects" {
  for one in Habit.all {
    for other in Habit.all.filter(habit => habit != one) {
      telling = all_piles().filter(piles => separation(piles, [one, other]) >= 10)
      expect Set.of(telling.map(piles => piles.effect())).size >= 6
    }
  }
}

test "separation counts each pair once, and no gap for more than 50" {
  // The bands are 40 to 80, -40 to -20, and 11 to 22.
  habits = [Habit.experimenter, Habit.optimist, Habit.collector]
  piles = Piles.from_rates(1, 9, 1)
  expect separation(piles, habits[..2]) == 50
  expect separation(piles, habits) == 50 + 18 + 31
}

test "the Forecaster has its say in which rat comes next" {
  verdicts = playing.play(4812, [60, 25]).verdicts
  habits = contenders(verdicts)

  // These piles are 8, 2, 27 and 3.
  otto = Piles.from_rates(1, 8, 9)
  expect next_rat(4812, verdicts).piles == otto
  expect candidates(verdicts).filter(it => separation(it, habits) >= separation(otto, habits))
    == [otto]
}

test "a habit that fits alone is tried against the next closest" {
  verdicts = play(0, :bell_watcher, 100, 0)
  expect contenders(verdicts) == suspects.ranked(verdicts)[..2]
}
