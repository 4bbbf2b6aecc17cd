type Step = see_one | see_all | rate(Effect) | move_on

fn Session.see_all(edit self) {
  for _ in 0..episodes_per_rat { @see_episode() }
}

test "a rating is refused until the last episode has been seen, and then counts once" {
  var session = Session(0)
  for _ in 0..39 { session.see_episode() }
  session.rate(10)
  expect session.verdicts.is_empty()

  session.see_episode()
  session.rate(20)
  session.rate(30)
  expect session.verdicts.map(verdict => verdict.rating) == [20]
}

test "six rats lead to the report, and just one of their bells is useless" (
  seed: Seed,
  ratings: [Effect; 6],
) {
  var session = Session(seed)
  for turn, rating in ratings {
    expect session.turn() == turn
    session.see_all()
    session.rate(rating)
    expect session.turn() == turn
    session.move_on()
  }

  expect session.stage is :finished
  expect session.verdicts.count(verdict => verdict.rat.effect() == 0) == 1

  // The report says that the other opener was stingy, and raised the chance of a treat.
  stingy_rat = session.verdicts[casting.stingy_turn(seed)].rat
  expect stingy_rat.piles.bell_treat <= 5 and stingy_rat.effect() >= 30
}

test "a session can be saved and read back after any steps" (seed: Seed, steps: List<Step>) {
  var session = Session(seed)
  for step in steps {
    match step {
      :see_one => session.see_episode()
      :see_all => session.see_all()
      :rate(rating) => session.rate(rating)
      :move_on => session.move_on()
    }
  }

  expect json.try_decode<Session>(json.encode(session)) == session
}
