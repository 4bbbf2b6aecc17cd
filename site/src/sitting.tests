import json
import random
import test_tabs { BrowserTab }
import ./player { open_game }
import ./rules/casting { Seed }
import ./rules/piles { Piles }
import ./rules/rat { Rat }

with test_tabs

// Each rat has a screen to watch it on and one to review it on, and then comes the report.
type Screen = Int where 0 <= it <= 12

fn play_to(screen: Screen, seed: Seed, ratings: [Effect; 6]) -> Session {
  var played = Session(seed)
  for passed in 0..screen {
    if passed % 2 == 1 {
      played.move_on()
      continue
    }

    for _ in 0..40 { played.see_episode() }

    played.rate(ratings[passed / 2])
  }

  // This tells even the first screen from a new session's.
  played.see_episode()
  played
}

fn reload_with(tab: BrowserTab, text: Str) {
  tab.store(:tab, "session", text)
  tab.reload()
}

test "a saved session resumes on any screen, unless any one of its rats was dealt otherwise" (
  seed: Seed,
  ratings: [Effect; 6],
  screen: Screen,
  other_piles: Piles,
) {
  set_time_limit(120s)
  played = play_to(screen, seed, ratings)
  text = json.encode(played)
  tab = open_game()
  reload_with(tab, text)
  expect tab.is_visible(if screen == 12 { "Your report" } else { "Rat {screen / 2 + 1} of 6" })
  expect not tab.is_visible("Cause, or coincidence?")

  var rats = played.verdicts.map(verdict => verdict.rat), rng = random.new(seed)
  if played.stage is :watching(rat, _) { rats.push(rat) }
  for rat in rats {
    // The same piles in another order are another rat too.
    for impostor in [Rat.deal(other_piles, edit rng), Rat.deal(rat.piles, edit rng)] {
      reload_with(tab, text.replace(json.encode(rat), json.encode(impostor)))
      expect tab.is_visible("Cause, or coincidence?") == (impostor != rat)
    }
  }
}
