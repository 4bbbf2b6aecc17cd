// Why `separation` gives the score that `is_most_telling` asks for.
part of casting

// A sum over the list meets each pair from both sides, and each habit with itself, which adds 0.
proof fn each_pair_counts_twice(piles: Piles, habits: [Habit]) {
  require habits.all_distinct(habit => habit)

  claim habits.sum(one => habits.sum(other => points(piles, one, other)))
    == 2 * score(piles, habits)

  sum_by_habit(habits, one => habits.sum(other => points(piles, one, other)))
  prove every one: Habit {
    (if habits.has(one) { habits.sum(other => points(piles, one, other)) } else { 0 })
      == Habit.all.sum(other => both_ways(piles, habits, one, other))
  } by {
    row_by_habit(piles, habits, one)
  }

  mirrored_sum((one, other) => pair_points(piles, habits, one, other))
}

spec fn both_ways(piles: Piles, habits: [Habit], one: Habit, other: Habit) -> Int {
  claim result == if habits.has(one) and habits.has(other) { points(piles, one, other) } else { 0 }

  pair_points(piles, habits, one, other) + pair_points(piles, habits, other, one)
}

// This is what one habit adds against all the others.
proof fn row_by_habit(piles: Piles, habits: [Habit], one: Habit) {
  require habits.all_distinct(habit => habit)

  claim (if habits.has(one) { habits.sum(other => points(piles, one, other)) } else { 0 })
    == Habit.all.sum(other => both_ways(piles, habits, one, other))

  sum_by_habit(habits, other => points(piles, one, other))
}

proof fn mirrored_sum(term: fn(Habit, Habit) -> Int) {
  claim Habit.all.sum(one => Habit.all.sum(other => term(one, other) + term(other, one)))
    == 2 * Habit.all.sum(one => Habit.all.sum(other => term(one, other)))
}

// With no habit listed twice, a sum over the list is a sum over the habits that are in it.
proof fn sum_by_habit(habits: [Habit], term: fn(Habit) -> Int) {
  require habits.all_distinct(habit => habit)

  claim habits.sum(term) == Habit.all.sum(habit => if habits.has(habit) { term(habit) } else { 0 })

  if habits.is_empty() { return }

  (earlier, last) = (habits[..habits.size - 1], habits[habits.size - 1])
  sum_by_habit(earlier, term)
  prove not earlier.has(last)
  prove every habit: Habit { habits.has(habit) == (earlier.has(habit) or habit == last) }
  cases last
}
