import ./piles { all_piles }

test "each habit rates the same bell in its own way" {
  // The piles are 21, 9, 9 and 1.
  piles = Piles.from_rates(3, 7, 9)
  expect Habit.all.map(habit => habit.rating(piles)) == [52, 40, 70, 40, 50, 10, -20]

  // These are 8, 2, 18 and 12.
  other = Piles.from_rates(1, 8, 6)
  expect Habit.all.map(habit => habit.rating(other)) == [20, 60, 80, -38, 30, 0, 20]
}

test "a band runs from half of a rating to all of it, on either side of zero" {
  piles = Piles.from_rates(3, 7, 9)
  expect Habit.bell_watcher.band(piles) == Band { low: 20, high: 40 }
  expect Habit.experimenter.band(piles) == Band { low: -20, high: -10 }
}

test "the Forecaster has faith where the Bell Watcher has none" {
  expect Habit.forecaster.band(Piles.from_rates(3, 8, 8)) == Band { low: 40, high: 80 }

  half_and_half = Piles.from_rates(1, 5, 1)
  expect Habit.forecaster.band(half_and_half) == Band { low: 25, high: 50 }
  expect Habit.bell_watcher.band(half_and_half) == Band { low: 0, high: 0 }

  // These piles are 3, 27, 9 and 1.
  harmful = Piles.from_rates(3, 1, 9)
  expect harmful.effect() == -80
  expect Habit.forecaster.band(harmful) == Band { low: 5, high: 10 }
  expect Habit.bell_watcher.band(harmful) == Band { low: -80, high: -40 }
}

test "misses and gaps are measured to a band's nearer end" {
  band = Band { low: 20, high: 40 }
  expect [band.miss(-5), band.miss(20), band.miss(40), band.miss(55)] == [25, 0, 0, 15]
  expect band.gap(Band { low: -20, high: -10 }) == 30
  expect band.gap(Band { low: 45, high: 90 }) == 5
  expect band.gap(Band { low: 30, high: 60 }) == 0
}

test "each habit heeds the piles that README.md gives it" {
  (habit, raising, lowering) = each<(Habit, List<Episode>, List<Episode>)>(
    (:collector, [:bell_treat], []),
    (:bell_watcher, [:bell_treat], [:bell_nothing]),
    (:forecaster, [:bell_treat], [:bell_nothing]),
    (:treat_tracer, [:bell_treat], [:silence_treat]),
    (:optimist, [:bell_treat, :silence_treat], []),
    (:scorekeeper, [:bell_treat, :silence_nothing], [:bell_nothing, :silence_treat]),
    (:experimenter, [:bell_treat, :silence_nothing], [:bell_nothing, :silence_treat]),
  )
  expect Episode.all.filter(pile => pull(habit, pile) == :raises) == raising
  expect Episode.all.filter(pile => pull(habit, pile) == :lowers) == lowering
}

// The report says which piles someone attends to by `pull`, so that has to match the ratings.
test "a habit's rating moves only as its pulls say" {
  all = all_piles()
  for habit in Habit.all {
    for more in all {
      for less in all {
        if is_at_least_as_persuasive(habit, more, less) {
          expect habit.rating(more) >= habit.rating(less)
        }
      }
    }
  }
}

fn is_at_least_as_persuasive(habit: Habit, more: Piles, less: Piles) -> Bool {
  Episode.all.all(pile => match pull(habit, pile) {
    :raises => more.count(pile) >= less.count(pile)
    :lowers => more.count(pile) <= less.count(pile)
    :ignored => true
  })
}

test "every habit but the Experimenter's is taken in by a generous, useless bell" {
  piles = Piles.from_rates(3, 8, 8)
  expect Habit.all.filter(habit => habit.rating(piles) <= 0) == [Habit.experimenter]
}
