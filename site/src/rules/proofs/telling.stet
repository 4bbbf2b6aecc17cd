// Why the best rat always tells two contenders apart. However few or many they are, six rats with
// different effects average 10 points for each pair, and a session has used five effects at most.
part of casting

// The seven bits of `mask` say which habits are in the group.
fn group(mask: Int) -> List<Habit> {
  claim result.all_distinct(habit => habit)
  claim every habit: Habit { result.has(habit) == (mask / bit(habit) % 2 == 1) }

  Habit.all.filter(habit => mask / bit(habit) % 2 == 1)
}

table bit(habit: Habit) -> Int {
  :collector    => 1
  :bell_watcher => 2
  :forecaster   => 4
  :treat_tracer => 8
  :optimist     => 16
  :scorekeeper  => 32
  :experimenter => 64
}

fn is_pair(habits: [Habit], one: Habit, other: Habit) -> Bool {
  Int(one) < Int(other) and habits.has(one) and habits.has(other)
}

fn pair_count(habits: [Habit]) -> Int {
  Habit.all.sum(one => Habit.all.count(other => is_pair(habits, one, other)))
}

spec fn are_telling(rats: [Piles], habits: [Habit]) -> Bool {
  rats.all_distinct(piles => piles.effect())
    and every piles in rats { score(piles, habits) >= 10 * pair_count(habits) }
}

// Finds a rat for each effect at which one averages 10 points a pair.
fn telling_rats(habits: [Habit]) -> List<Piles> {
  proved require habits.all_distinct(habit => habit)

  claim are_telling(result, habits)

  needed = 10 * pair_count(habits)
  var found = List<Piles>()
  for piles in all_piles() {
    is_another_effect = found.all(other => other.effect() != piles.effect())
    if is_another_effect and separation(piles, habits) >= needed { found.push(piles) }
  }

  found
}

type Examples { by_mask: List<List<Piles>> }
  claim @by_mask.size == 128
  claim every mask, rats in @by_mask { rats.size >= 6 and are_telling(rats, group(mask)) }

fn find_examples() -> Examples {
  var by_mask = List<List<Piles>>()
  for mask in 0..128 {
    rats = telling_rats(group(mask))
    if rats.size < 6 {
      panic("a session could run out of rats that tell these habits apart")
    }

    by_mask.push(rats)
  }

  Examples { by_mask }
}

// The compiler works this out, so a change that left a group short of examples wouldn't build.
const examples: Examples = find_examples()

spec fn mask_of(habits: [Habit]) -> Int {
  claim 0 <= result < 128
  claim every habit: Habit { group(result).has(habit) == habits.has(habit) }

  mask = Habit.all.sum(habit => if habits.has(habit) { bit(habit) } else { 0 })
  prove every habit: Habit { (mask / bit(habit) % 2 == 1) == habits.has(habit) } by { cases habit }
  mask
}

// All that matters about a list of habits is which ones are in it.
proof fn same_habits_score_the_same(piles: Piles, habits: [Habit], same: [Habit]) {
  require every habit: Habit { same.has(habit) == habits.has(habit) }

  claim pair_count(same) == pair_count(habits) and score(piles, same) == score(piles, habits)

  prove every one: Habit {
    Habit.all.count(other => is_pair(same, one, other))
      == Habit.all.count(other => is_pair(habits, one, other))
  }

  prove every one: Habit {
    Habit.all.sum(other => pair_points(piles, same, one, other))
      == Habit.all.sum(other => pair_points(piles, habits, one, other))
  }
}

proof fn a_telling_rat_is_left(habits: [Habit], verdicts: [Verdict]) {
  require verdicts.size < 6

  claim any piles: Piles {
    is_new(piles, verdicts) and score(piles, habits) >= 10 * pair_count(habits)
  }

  mask = mask_of(habits)
  rats = examples.by_mask[mask]
  if rats.first_where(piles => is_new(piles, verdicts)) is some(piles) {
    same_habits_score_the_same(piles, habits, group(mask))
  } else {
    pigeonhole(rats, piles => piles.effect(), verdicts.map(verdict => verdict.rat.piles.effect()))
  }
}

// If the pairs average 10 points, one of them has that many.
proof fn some_pair_is_apart(piles: Piles, habits: [Habit]) {
  require habits.size >= 2 and habits.all_distinct(habit => habit)
  require score(piles, habits) >= 10 * pair_count(habits)

  claim tells_two_apart(piles, habits)

  prove habits[0] != habits[1] and habits.has(habits[0]) and habits.has(habits[1])
  prove pair_count(habits) >= 1

  if not tells_two_apart(piles, habits) { close_pairs_score_little(piles, habits) }
}

proof fn close_pairs_score_little(piles: Piles, habits: [Habit]) {
  require not tells_two_apart(piles, habits)

  claim score(piles, habits) <= 9 * pair_count(habits)

  prove every one: Habit {
    Habit.all.sum(other => pair_points(piles, habits, one, other))
      <= 9 * Habit.all.count(other => is_pair(habits, one, other))
  } by {
    prove every other: Habit {
      pair_points(piles, habits, one, other) <= if is_pair(habits, one, other) { 9 } else { 0 }
    }
  }

  sum_le(
    Habit.all,
    one => Habit.all.sum(other => pair_points(piles, habits, one, other)),
    one => 9 * Habit.all.count(other => is_pair(habits, one, other)),
  )
}
