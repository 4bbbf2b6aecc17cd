import test_tabs { css, open_tab, wait }
import ./player {
  link_to, note_episodes, number, open_game, play_rat, rate, reload_with, saved_session, skip_rat,
  tally, watch_rat,
}

with test_tabs

test "a reload goes on from the same episode, and the truth is still what was seen" {
  tab = open_game()
  tab.click("Watch Pip")
  var noted = List<Text>()
  note_episodes(tab, 12s, edit noted)
  tab.reload()
  wait(5s)
  expect tab.is_visible("{noted.size} of 40 episodes seen")

  tab.click("Resume")
  note_episodes(tab, 30s, edit noted)
  tab.reload()
  rate(tab, 25)
  tab.reload()
  wait(3s)
  expect noted.size == 40
  expect tab.texts(css(".figures dd")).map(number) == [25, tally(noted).effect()]
  expect tab.texts(css(".pile-label"))[0] == "Bell, treat: {tally(noted).bell_treat}"
}

// Back can restore a page whose tab has since played on, in another copy of the page.
test "if the saved session moves on in mid-episode, what's counted is still what's shown" {
  tab = open_game()
  noted = watch_rat(tab)
  saved = saved_session(tab)
  reload_with(tab, saved.replace(",40]", ",0]"))
  tab.click("Watch Pip")
  wait(300ms)
  tab.click("Pause")
  expect tab.count(css(".caption")) == 1

  other = noted.find_where(it => it != noted[0]) else panic("the episodes are all alike")
  tab.store(:tab, "session", saved.replace(",40]", ",{other}]"))
  tab.click("Step")
  wait(1s)
  expect tab.is_visible("{other + 1} of 40 episodes seen")
  expect tab.texts(css(".caption")).join(" ") == noted[other]
}

test "two tabs play their own sessions at the same time" {
  (first, second) = (open_tab("/"), open_tab("/"))
  first.click("Watch Pip")
  wait(5s)
  second.click("Watch Pip")
  wait(5s)
  expect (first.count(css(".dealt")), second.count(css(".dealt"))) == (11, 5)
}

test "starting over asks first, and no episode plays behind the question" {
  tab = open_game()
  _ = play_rat(tab, _ => 30)
  tab.click("Watch Mabel")
  wait(2s)
  tab.click("Start over")
  wait(1m)
  tab.click("Cancel")
  expect tab.is_visible("2 of 40 episodes seen") and tab.is_visible("Rat 2 of 6")

  tab.click("Start over")
  tab.click("Yes, start over")
  expect tab.is_visible("Rat 1 of 6") and tab.count(css(".dealt")) == 0
}

test "starting over in the middle of the first rat's episode clears the box" {
  tab = open_game()
  tab.click("Watch Pip")
  wait(300ms)
  expect tab.count(css(".caption")) == 1
  tab.click("Start over")
  tab.click("Yes, start over")
  expect tab.count(css(".caption")) == 0 and tab.is_visible("Watch Pip")
}

test "the game goes on when the browser won't save it" {
  tab = open_game()
  tab.set_storage_full(true)
  seen = play_rat(tab, _ => 30)
  expect seen.rings() == 30 and tab.is_visible("Meet Mabel")
}

test "nothing that's pressed at random breaks the page" {
  set_time_limit(120s)
  open_tab("/").run_random_steps(80)
}

test "the sound stays off once it's been turned off" {
  tab = open_tab("/")
  expect tab.attribute("Sound", "aria-pressed") == "true"
  tab.click("Sound")
  tab.reload()
  expect tab.attribute("Sound", "aria-pressed") == "false"
}

test "episodes play with the sound on" {
  tab = open_tab("/")
  tab.click("Watch Pip")
  wait(10s)
  expect tab.is_visible("11 of 40 episodes seen")
}

test "every screen fits a small phone, and the piles stay in view when the answer comes" {
  set_time_limit(120s)
  tab = open_game()
  tab.resize(340, 640)
  skip_rat(tab)
  expect not tab.overflows_horizontally(css("html"))
  rate(tab, -100)
  expect not tab.overflows_horizontally(css("html"))
  expect tab.bounding_box(css(".sorting")).y >= 0.0
  tab.visit(link_to(4812, [55, -10, 0, 30, 80, -45]))
  expect not tab.overflows_horizontally(css("html"))
}
