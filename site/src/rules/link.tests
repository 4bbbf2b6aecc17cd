import json
import ./piles { Piles }
import ./playing { play }

test "a link gives back the very session that it was made from" (seed: Seed, ratings: [Effect; 6]) {
  session = play(seed, ratings)
  expect session.stage is :finished
  expect replay(code_for(session)) == session
}

test "however a link is cut or mistyped, it shows its player's report or none" (
  seed: Seed,
  ratings: [Effect; 6],
  place: u16,
) {
  session = play(seed, ratings)
  code = code_for(session)
  at = Int(place) % code.size
  (before, after) = (code[..at], code[at + 1..])
  typos = ["", "5", "-", "_", "{code[at..at + 1]}0"].map(typed => "{before}{typed}{after}")
  starts = List.filled_by(code.size, size => "{code[..size]}")
  ends = List.filled_by(code.size, from => "{code[from..]}")
  middles = List.filled_by(code.size - at, size => "{code[at..at + size]}")
  for damaged in starts + ends + middles + typos {
    shown = replay(damaged)
    expect shown is none or shown == session
  }
}

// A saved session may have been dealt by another version of the page.
test "a link never shows other rats than its player saw" (seed: Seed, ratings: [Effect; 6]) {
  session = play(seed, ratings)
  dealt_otherwise =
    json.encode(session).replace("\"seed\":{seed},", "\"seed\":{(seed + 2) % 1000},")
  saved = json.decode<Session>(dealt_otherwise)
  if replay(code_for(saved)) is some(shown) { expect piles_of(shown) == piles_of(saved) }
}

// A changed answer may or may not call for other rats after it.
test "whatever saved session is resumed, the link at its end opens" (
  seed: Seed,
  ratings: [Effect; 6],
  changed: Effect,
) {
  answered = each(1..=6)
  saved = json.encode(play(seed, ratings[..answered]))
  edited = saved.replace("\"rating\":{ratings[0]}}", "\"rating\":{changed}}")
  expect Session.from_saved(saved) is not none and (edited == saved) == (changed == ratings[0])

  var session = Session.from_saved(edited) else return
  for rating in ratings[answered..] { playing.answer(edit session, rating) }

  expect replay(code_for(session)) == session
}

fn piles_of(session: Session) -> List<Piles> { session.verdicts.map(verdict => verdict.rat.piles) }

test "a damaged link is refused" {
  checksum = each("", "e8b495e5.")
  answers = each(
    "",
    "7",
    "7_1_2_3_4_5",
    "7_1_2_3_4_5_",
    "7_1_2_3_4_5_6_7",
    "7_1_2_3_4_5_101",
    "-7_1_2_3_4_5_6",
    "1000000_1_2_3_4_5_6",
    "7_1_2_x_4_5_6",
  )
  expect replay("{checksum}{answers}") is none
}

// If this fails, links that people have already sent would show them different rats.
test "an old link still has the same rats" {
  session = replay("e8b495e5.4812_55_-10_0_30_80_-45") else panic("the link was refused")
  dealt = session.verdicts.map(verdict => verdict.rat.piles)
  expect dealt.map(piles => piles.rings()) == [30, 10, 10, 10, 10, 10]
  expect dealt.map(piles => piles.bell_rate()) == [80, 50, 10, 90, 10, 90]
  expect dealt.map(piles => piles.effect()) == [0, 40, -80, 80, -50, 50]
}

// Each checksum covers all six rats' piles. If this fails, links that have been sent are refused.
test "links that have been sent still open" {
  code = each(
    "e8b495e5.4812_55_-10_0_30_80_-45",
    "1fc79b4b.4812_60_10_15_0_0_5",
    "3242c512.4812_50_25_-70_85_80_-90",
    "0d42df33.0_0_40_10_-10_-20_20",
    "748c6611.1_15_70_0_0_0_0",
    "702032f1.77_-20_60_-80_-40_80_-80",
    "9d285ced.719600_10_25_-20_15_-30_5",
    "500ac0df.999999_-60_60_-40_-75_-25_45",
  )
  expect replay(code) is not none
}

test "a link from an earlier version is refused if its answers now meet other rats" {
  code = each(
    "3a9ccb6c.4812_55_-10_0_30_80_-45",
    "13bd1ade.4812_60_10_15_0_0_5",
    "fbbc81df.4812_50_25_-70_85_80_-90",
    "667937ab.0_0_40_10_-10_-20_20",
    "aa833df3.1_15_70_0_0_0_0",
    "5d2164e9.719600_10_25_-20_15_-30_5",
  )
  expect replay(code) is none
}
