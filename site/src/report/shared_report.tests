import test_tabs { css, open_tab, wait }
import ../player { link_to, open_game, open_game_after, play_rat, play_session }

with test_tabs

test "a copied link shows the same report in another browser" {
  set_time_limit(120s)
  tab = open_game()
  _ = play_session(tab, seen => 5 * (seen.bell_treat / 2))
  expect tab.texts(css("h1")) == ["You judge like a Collector."]
  tab.click("Copy link")
  expect tab.is_visible("Copied.") and tab.copied() == tab.value("Link to this report")

  address = tab.value("Link to this report")
  expect address.starts_with("http")
  teacher = open_tab("/?{address.cut('?').1 else ""}", browser: "teacher")
  expect teacher.texts(css(".report")) == tab.texts(css(".report"))
  expect not teacher.is_visible("Copy link") and not teacher.is_visible("Start over")

  tab.click("Try six new rats")
  tab.click("Cancel")
  expect tab.value("Link to this report") == address
  tab.click("Try six new rats")
  tab.click("Yes, start over")
  expect tab.is_visible("Watch Pip") and tab.is_visible("Start over")
}

test "a Forecaster's link opens the same report, but not without its checksum" {
  set_time_limit(120s)
  tab = open_game_after(4812, [80, 50])
  for _ in 2..6 { _ = play_rat(tab, seen => seen.bell_rate()) }

  expect tab.texts(css("h1")) == ["You judge like a Forecaster."]
  expect tab.texts(css(".lineup h2")) == ["Seven ways to judge a bell"]
  expect tab.count(css(".habits article")) == 7 and tab.texts(css(".habits h3"))[0] == "Forecaster"
  expect tab.texts(css(".missed"))[0] == "Missed by 0 points in all"

  code = tab.value("Link to this report").cut('=').1 else panic("the link has no code")
  expect open_tab("/?report={code}").texts(css(".report")) == tab.texts(css(".report"))

  answers = code.cut('.').1 else panic("the code has no checksum")
  expect open_tab("/?report={answers}").texts(css("h1")) == ["That link doesn't hold a report."]
}

test "a report goes with its tab, and its player is told so beside the link" {
  tab = open_game_after(4812, [80, 50, 50, 90, 40, 10])
  expect tab.has_text(
    css(".sharing"),
    "Closing this tab loses your report, unless you keep the link.",
  )
  tab.close()
  expect open_tab("/").is_visible("Cause, or coincidence?")
}

test "reading someone's report leaves one's own session where it was" {
  tab = open_game()
  tab.click("Watch Pip")
  wait(2s)
  tab.visit(link_to(4812, [55, -10, 0, 30, 80, -45]))
  wait(1m)
  tab.click("Play it yourself")
  expect tab.is_visible("2 of 40 episodes seen")
}

test "going back to a report stops the episodes that it covers" {
  tab = open_tab(link_to(4812, [55, -10, 0, 30, 80, -45]))
  tab.click("Play it yourself")
  tab.click("Watch Pip")
  wait(2s)
  tab.back()
  wait(1m)
  tab.forward()
  expect tab.is_visible("2 of 40 episodes seen")
}

test "a link that's been cut short says so" {
  tab = open_tab("/?report=4812_55_-10")
  expect tab.is_visible("That link doesn't hold a report.")
  expect tab.has_text(css(".lead"), "cut short, or made by an earlier version of the page")
  tab.click("Play it yourself")
  expect tab.is_visible("Watch Pip")
}

test "a link that has lost only its last digit says so too" {
  address = link_to(4812, [50, 25, -70, 85, 80, -90])
  tab = open_tab(address)
  expect tab.texts(css(".record .you")).last() == "−90"
  tab.visit(address.first_bytes(address.size - 1))
  expect tab.texts(css("h1")) == ["That link doesn't hold a report."]
}

// This player's third rat had piles of 1, 9, 6 and 24, which their answers no longer meet.
test "a link whose rats have changed says that an earlier version may have made it" {
  tab = open_tab("/?report=266c23fe.4812_80_50_10_10_20_10")
  expect tab.texts(css("h1")) == ["That link doesn't hold a report."]
  expect tab.has_text(css(".lead"), "an earlier version of the page")
}

test "a link with no checksum is refused, whether or not it has lost a digit" {
  tab = open_tab(each("/?report=4812_80_50_10_10_20_1", "/?report=4812_80_50_10_10_20_10"))
  expect tab.texts(css("h1")) == ["That link doesn't hold a report."]
}
