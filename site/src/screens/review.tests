import test_tabs { BrowserTab, css, wait }
import ../player {
  are_in_piles, cards, number, open_game, play_rat, rate, skip_rat, tally, watch_rat,
}

with test_tabs

test "each rat's figures come from the episodes that were on the screen" {
  set_time_limit(120s)
  tab = open_game()
  for turn, rating in [55, -20, 35, 0, -100, 100] {
    seen = tally(watch_rat(tab))
    rate(tab, rating)
    expect tab.texts(css(".figures dd")).map(number) == [rating, seen.effect()]
    expect tab.texts(css(".rates")) == [
      "A treat followed {seen.bell_treat} of {seen.rings()} rings ({seen.bell_rate()}%), and "
        + "{seen.silence_treat} of {seen.silences()} silences ({seen.silence_rate()}%).",
    ]
    expect tab.texts(css(".pile-label")) == [
      "Bell, treat: {seen.bell_treat}",
      "Bell, nothing: {seen.bell_nothing}",
      "Silence, treat: {seen.silence_treat}",
      "Silence, nothing: {seen.silence_nothing}",
    ]
    expect tab.texts(css(".rate")) == ["{seen.bell_rate()}%", "{seen.silence_rate()}%"]
    expect tab.attribute(css(".rate:first-child rect"), "width")
      == "{seen.bell_rate() / 10 * 58 - 6}"
    expect tab.attribute(css(".rate:nth-child(2) rect"), "width")
      == "{seen.silence_rate() / 10 * 58 - 6}"
    expect tab.texts(css(".difference")).map(number) == [seen.effect()].filter(it => it != 0)
    expect tab.attribute(css(".sorting"), "aria-label") == tab.texts(css(".pile-label")).join(". ")
    if seen.effect() != 0 {
      expect tab.texts(css("h1"))[0].ends_with(if seen.effect() > 0 { "helps." } else { "hurts." })

      // The difference continues the shorter bar.
      shorter = ".rate:nth-child({if seen.effect() > 0 { 2 } else { 1 }}) rect"
      expect corner(tab, ".difference rect").1 == corner(tab, shorter).1
    }

    tab.click(if turn < 5 { "Next rat" } else { "See your report" })
  }
}

test "the first bell is shown up as useless" {
  tab = open_game()
  skip_rat(tab)
  rate(tab, 55)
  expect tab.is_visible("Pip's bell does nothing.")
  expect tab.has_text(css(".appraisal"), "You rated it 55 points too high.")
}

test "the cards come up in the order that they were seen, and then go into four piles" {
  set_time_limit(120s)
  tab = open_game()
  noted = watch_rat(tab)
  tab.click("Lock it in")
  in_reading_order = cards(tab, ".bench").sorted_by(((_, x, y)) => (y, x)).map(card => card.0)
  expect in_reading_order == noted.map(it => it.lower_ascii().replace(" ", "_"))
  expect not tab.is_visible(css(".notes"))

  wait(3s)
  expect tab.is_visible(css(".notes"))
  expect are_in_piles(cards(tab, ".bench"))

  tab.click("As you saw them")
  expect cards(tab, ".bench").sorted_by(((_, x, y)) => (y, x)).map(card => card.0)
    == in_reading_order
}

test "a double click on the rating's button neither rates twice nor skips the piles" {
  tab = open_game()
  skip_rat(tab)
  tab.double_click("Lock it in")
  expect not tab.is_visible("Next rat")
  wait(3s)
  expect tab.is_visible("Rat 1 of 6") and tab.is_focused(css("h1"))
}

test "the cards' pictures, the labels and the difference are where they belong" {
  tab = open_game()
  _ = play_rat(tab, _ => 0)
  expect tab.texts(css("[aria-current=step]")) == ["Mabel"]
  skip_rat(tab)
  rate(tab, 0)

  // Mabel's piles are 4, 6, 3 and 27.
  expect (tab.count(css(".bell_treat .rung")), tab.count(css(".bell_nothing .rung"))) == (4, 6)
  expect (tab.count(css(".bell_treat .fed")), tab.count(css(".silence_treat .fed"))) == (4, 3)
  expect (tab.count(css(".rung")), tab.count(css(".fed"))) == (10, 7)

  corners = [1, 2, 3, 4].map(n => corner(tab, ".pile-label:nth-child({n})"))
  expect corners == [(0, 24), (596, 24), (0, 414), (596, 414)]

  // The difference takes up the three columns by which the lower bar falls short.
  expect corner(tab, ".difference rect") == (55, corner(tab, ".rate:nth-child(2) rect").1)
  expect tab.attribute(css(".difference rect"), "width") == "{3 * 58 - 3}"
}

fn corner(tab: BrowserTab, selector: Str) -> (Int, Int) {
  // SVG takes a coordinate that's left out to be 0.
  x = tab.attribute(css(selector), "x") else "0"
  y = tab.attribute(css(selector), "y") else "0"
  (number(x), number(y))
}
