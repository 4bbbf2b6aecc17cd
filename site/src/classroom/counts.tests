import test_tabs { BrowserTab, css }
import ../rules/pupils { seven_desks, six_desks }
import ./teacher { open_class, paste_list }

with test_tabs

test "each pile says how many were told each thing about it" {
  tab = open_class(six_desks)
  expect tab.texts(css(".piles article")) == [
    "Bell, treat Raises your faith 5 Lowers your faith 0 Ignored 0 Can't tell 1",
    "Bell, nothing Raises your faith 0 Lowers your faith 4 Ignored 1 Can't tell 1",
    "Silence, treat Raises your faith 0 Lowers your faith 3 Ignored 2 Can't tell 1",
    "Silence, nothing Raises your faith 3 Lowers your faith 0 Ignored 2 Can't tell 1",
  ]
  expect tab.screen().count("This supposes that they have one of the seven habits") == 1
}

test "each habit says how many were given it, and one that was only the closest isn't counted" {
  tab = open_class(six_desks)
  expect tab.texts(css(".given li")) == [
    "Collector 1 alone 0 among others",
    "Bell Watcher 0 alone 0 among others",
    "Forecaster 1 alone 0 among others",
    "Treat Tracer 0 alone 0 among others",
    "Optimist 0 alone 0 among others",
    "Scorekeeper 1 alone 1 among others",
    "Experimenter 1 alone 1 among others",
  ]
  expect tab.texts(css(".habit-counts footer p")) == ["1 given several habits", "1 given none"]

  paste_list(tab, seven_desks)
  expect tab.texts(css(".given li"))[0] == "Collector 2 alone 0 among others"
}

// Reads how many sixths of its bar each of these parts fills.
fn sixths(tab: BrowserTab, inside: Str, part: Str) -> Int {
  share =
    tab.bounding_box(css("{inside} {part}")).width / tab.bounding_box(css("{inside} .bar")).width
  (6.0 * share).round().to_int_clamped(-1, 7)
}

test "a bar's length is its share of the class" {
  tab = open_class(six_desks)
  expect sixths(tab, ".piles article:first-child li:first-child", ".solid") == 5
  expect sixths(tab, ".given li:last-child", each(".solid", ".pale")) == 1
}
