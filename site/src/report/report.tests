import test_tabs { css, open_tab }
import ../player { Tally, number, play_session }

with test_tabs

fn bell_watcher(seen: Tally) -> Int { 2 * seen.bell_rate() - 100 }
fn optimist(seen: Tally) -> Int { 5 * (seen.bell_treat + seen.silence_treat) - 100 }

test "someone who only watches the rings is told so, and how much they passed over" {
  tab = open_tab("/")
  rats = play_session(tab, bell_watcher)
  expect tab.texts(css("h1")) == ["You judge like a Bell Watcher."]
  expect tab.texts(css(".pull")) == ["Raises your faith", "Lowers your faith", "Ignored", "Ignored"]
  expect tab.texts(css(".blind-spot strong")) == ["{rats.sum(rat => rat.silences())} of them"]
  expect tab.texts(css(".attention small")) == [
    "{rats.sum(rat => rat.bell_treat)} episodes, which count for a bell",
    "{rats.sum(rat => rat.bell_nothing)} episodes, which count against a bell",
    "{rats.sum(rat => rat.silence_treat)} episodes, which count against a bell",
    "{rats.sum(rat => rat.silence_nothing)} episodes, which count for a bell",
  ]

  expect tab.texts(css(".faith h2")) == ["You trusted a useless bell more than one that worked."]
  expect tab.texts(css(".faith dd")).map(number) == [40, 0, -20, 30]
  expect tab.texts(css(".faith .lead")) == [
    "Pip's bell was followed by 21 treats, and made no difference at all. "
      + "Mabel's was followed by only 4, and raised the chance from 10% to 40%.",
  ]
}

test "someone who counts treats is moved the wrong way by those that came in silence" {
  tab = open_tab("/")
  _ = play_session(tab, optimist)
  expect tab.texts(css("h1")) == ["You judge like an Optimist."]
  expect tab.texts(css(".pull")) == ["Raises your faith", "Ignored", "Raises your faith", "Ignored"]
}

test "someone who gets every bell right heeds every pile" {
  tab = open_tab("/")
  _ = play_session(tab, seen => seen.effect())
  expect tab.texts(css("h1")) == ["You judge like an Experimenter."]
  expect tab.count(css(".ignored")) == 0 and tab.count(css(".blind-spot")) == 0
  expect tab.texts(css(".faith h2")) == ["The generous bell didn't fool you."]
}

test "someone who never moves the slider isn't given a habit" {
  tab = open_tab("/")
  _ = play_session(tab, _ => 0)
  expect tab.texts(css("h1")) == ["No one habit explains your answers."]
  expect tab.texts(css(".pull")) == List.filled(4, "Can't tell")
}
