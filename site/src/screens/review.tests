import test_tabs { css, open_tab, wait }
import ../player { number, rate, skip_rat, tally, watch_rat }

with test_tabs

test "each rat's figures come from the episodes that were on the screen" {
  tab = open_tab("/")
  for turn, rating in [55, -20, 35, 0, -100, 100] {
    seen = tally(watch_rat(tab))
    rate(tab, rating)
    expect tab.texts(css(".figures dd")).map(number) == [rating, seen.effect()]
    expect tab.texts(css(".rates")) == [
      "A treat followed {seen.bell_treat} of {seen.rings()} rings ({seen.bell_rate()}%), and "
        + "{seen.silence_treat} of {seen.silences()} silences ({seen.silence_rate()}%).",
    ]
    tab.click(if turn < 5 { "Next rat" } else { "See your report" })
  }
}

test "the first bell is shown up as useless" {
  tab = open_tab("/")
  skip_rat(tab)
  rate(tab, 55)
  expect tab.is_visible("Pip's bell does nothing.")
  expect tab.has_text(css(".appraisal"), "You rated it 55 points too high.")
}
