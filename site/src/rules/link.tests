test "a link gives back the very session that it was made from" (seed: Seed, ratings: [Effect; 6]) {
  var session = Session(seed)
  for rating in ratings {
    for _ in 0..40 { session.see_episode() }

    session.rate(rating)
    session.move_on()
  }

  expect session.stage is :finished
  expect replay(code_for(session)) == session
}

test "a damaged link is refused" {
  code = each(
    "",
    "7",
    "7_1_2_3_4_5",
    "7_1_2_3_4_5_",
    "7_1_2_3_4_5_6_7",
    "7_1_2_3_4_5_101",
    "-7_1_2_3_4_5_6",
    "1000000_1_2_3_4_5_6",
    "7_1_2_x_4_5_6",
  )
  expect replay(code) is none
}

// If this fails, links that people have already sent would show them different rats.
test "an old link still has the same rats" {
  session = replay("4812_55_-10_0_30_80_-45") else panic("the link was refused")
  dealt = session.verdicts.map(verdict => verdict.rat.piles)
  expect dealt.map(piles => piles.rings()) == [30, 10, 10, 10, 20, 30]
  expect dealt.map(piles => piles.bell_rate()) == [80, 50, 10, 10, 20, 10]
  expect dealt.map(piles => piles.effect()) == [0, 40, -80, -70, 10, -10]
}
