// Which saved sessions a reload resumes, and which it drops.
import json
import random
import test_tabs { wait }
import ./player { open_game, reload_with, saved_session, skip_rat }
import ./rules/casting { Seed }
import ./rules/piles { Piles }
import ./rules/playing
import ./rules/rat { Rat }

with test_tabs

// Each rat has a screen to watch it on and one to review it on, and then comes the report.
type Screen = Int where 0 <= it <= 12

fn play_to(screen: Screen, seed: Seed, ratings: [Effect; 6]) -> Session {
  var played = Session(seed)
  for passed in 0..screen {
    if passed % 2 == 1 {
      played.move_on()
      continue
    }

    for _ in 0..40 { played.see_episode() }

    played.rate(ratings[passed / 2])
  }

  // This tells even the first screen from a new session's.
  played.see_episode()
  played
}

test "a saved session resumes on any screen, unless any one of its rats was dealt otherwise" (
  seed: Seed,
  ratings: [Effect; 6],
  screen: Screen,
  other_piles: Piles,
) {
  set_time_limit(120s)
  played = play_to(screen, seed, ratings)
  text = json.encode(played)
  tab = open_game()
  reload_with(tab, text)
  expect tab.is_visible(if screen == 12 { "Your report" } else { "Rat {screen / 2 + 1} of 6" })
  expect not tab.is_visible("Cause, or coincidence?")

  var rats = played.verdicts.map(verdict => verdict.rat), rng = random.new(seed)
  if played.stage is :watching(rat, _) { rats.push(rat) }
  for rat in rats {
    // The same piles in another order are another rat too.
    for impostor in [Rat.deal(other_piles, edit rng), Rat.deal(rat.piles, edit rng)] {
      reload_with(tab, text.replace(json.encode(rat), json.encode(impostor)))
      expect tab.is_visible("Cause, or coincidence?") == (impostor != rat)
    }
  }
}

test "a saved rat whose episodes don't match its piles is thrown away" {
  tab = open_game()
  skip_rat(tab)
  text = saved_session(tab)
  reload_with(tab, text.replace("\"bell_nothing\",", "\"bell_treat\","))
  expect tab.is_visible("Cause, or coincidence?")
}

test "a saved session whose useless bell is out of its place is thrown away" {
  tab = open_game()

  // An odd seed has the useless bell second, so an even one can't go with a stingy first rat.
  var stingy_first = Session(1)
  stingy_first.see_episode()
  text = json.encode(stingy_first)
  reload_with(tab, text)
  expect tab.is_visible("1 of 40 episodes seen")
  reload_with(tab, text.replace("\"seed\":1,", "\"seed\":2,"))
  expect tab.is_visible("Cause, or coincidence?")
}

test "a saved session whose third rat isn't the one that its answers give is thrown away" {
  var played = playing.play(4812, [60, 25]), rng = random.new(0)
  for _ in 0..10 { played.see_episode() }

  :watching(otto, _) = played.stage else panic("no rat is being watched")
  text = json.encode(played)
  tab = open_game()
  reload_with(tab, text)
  expect tab.is_visible("Rat 3 of 6") and tab.is_visible("10 of 40 episodes seen")

  // These piles are 1, 9, 6 and 24.
  impostor = Rat.deal(Piles.from_rates(1, 1, 2), edit rng)
  reload_with(tab, text.replace(json.encode(otto), json.encode(impostor)))
  expect tab.is_visible("Rat 1 of 6") and tab.is_visible("Cause, or coincidence?")
}

// The page saved this, as one line, for answers of +60 and +25 and ten of Otto's episodes.
const already_saved = `
  {"seed":4812,"verdicts":[{"rat":{"episodes":["bell_treat","bell_treat","bell_treat",
  "bell_treat","silence_treat","bell_treat","silence_treat","bell_treat","bell_treat",
  "bell_nothing","silence_treat","bell_treat","bell_nothing","bell_treat","bell_treat",
  "bell_treat","silence_treat","bell_treat","bell_nothing","silence_nothing","silence_treat",
  "bell_treat","bell_treat","bell_treat","silence_treat","bell_nothing","bell_treat",
  "bell_treat","silence_treat","bell_treat","bell_nothing","bell_nothing","bell_treat",
  "silence_nothing","bell_treat","bell_treat","bell_treat","silence_treat","bell_treat",
  "bell_treat"],"piles":{"bell_treat":24,"bell_nothing":6,"silence_treat":8,"silence_nothing":2}},
  "rating":60},{"rat":{"episodes":["silence_nothing","silence_nothing","silence_nothing",
  "silence_nothing","silence_nothing","silence_nothing","silence_nothing","silence_nothing",
  "bell_treat","silence_nothing","bell_nothing","bell_treat","silence_treat","bell_nothing",
  "silence_nothing","silence_nothing","bell_nothing","silence_nothing","silence_nothing",
  "silence_nothing","bell_nothing","silence_treat","bell_treat","silence_nothing",
  "silence_nothing","silence_nothing","silence_nothing","silence_nothing","silence_nothing",
  "silence_nothing","silence_nothing","silence_treat","silence_nothing","silence_nothing",
  "silence_nothing","bell_treat","silence_nothing","silence_nothing","bell_nothing",
  "bell_treat"],"piles":{"bell_treat":5,"bell_nothing":5,"silence_treat":3,"silence_nothing":27}},
  "rating":25}],"stage":{"watching":[{"episodes":["silence_treat","silence_treat","bell_treat",
  "bell_treat","silence_treat","silence_treat","silence_treat","bell_treat","bell_treat",
  "silence_treat","silence_treat","silence_treat","silence_nothing","silence_treat","bell_treat",
  "bell_nothing","silence_treat","silence_treat","silence_treat","silence_treat",
  "silence_nothing","bell_treat","silence_treat","silence_treat","silence_treat","silence_treat",
  "bell_treat","silence_treat","bell_nothing","bell_treat","silence_nothing","silence_treat",
  "silence_treat","silence_treat","silence_treat","silence_treat","silence_treat",
  "silence_treat","silence_treat","silence_treat"],"piles":{"bell_treat":8,"bell_nothing":2,
  "silence_treat":27,"silence_nothing":3}},10]}}
  `

// If this fails, people who are in the middle of a session lose it.
test "a session that has already been saved still resumes, and is saved in the same words" {
  text = already_saved.replace("\n", "")
  tab = open_game()
  reload_with(tab, text)
  expect tab.is_visible("Rat 3 of 6") and tab.is_visible("10 of 40 episodes seen")

  tab.click("Step")
  wait(1s)
  expect saved_session(tab) == text.replace(",10]", ",11]")
}
