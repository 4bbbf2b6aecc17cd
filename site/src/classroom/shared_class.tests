import test_tabs { BrowserTab, css, open_tab, wait }
import ../player { open_game }
import ../rules/class_link
import ../rules/habits { Habit }
import ../rules/pupils { code_a, eight_lines, g, roll_of, seven_desks, six_links }
import ./teacher { all_figures, attendance, box, column, open_class, paste_list }

with test_tabs

const six_counted = "6 lines counted, 0 not counted."

fn link_to_class(list: Str) -> Text { "/?roll#{class_link.code_for(roll_of(list))}" }

fn is_refused(tab: BrowserTab) -> Bool {
  tab.texts(css("h1")) == ["That link doesn't hold a class."]
    and tab.has_text(css(".lead"), "Ask for it again.")
}

fn has_figures(tab: BrowserTab) -> Bool {
  not all_figures(tab).is_empty() or tab.count(css("table")) > 0
}

test "a shared class says what it is, has no box, and shows the same after a reload" {
  tab = open_tab(link_to_class(six_links))
  if each(false, true) { tab.reload() }
  expect tab.has_text(css(".lead"), "This is a shared class")
  expect tab.has_text(css(".lead"), "It gives the game away")
  expect tab.count(css("textarea, input")) == 0 and not tab.is_visible("Start over")

  expect attendance(tab) == six_counted and has_figures(tab)
  expect tab.texts(css(".trust-counts b")) == ["2", "1", "2", "1"]
  expect tab.texts(css(".median b")) == ["+17.5", "+42.5"]
  expect tab.texts(css(".piles h3"))[0] == "Bell, treat"
  expect tab.texts(css(".piles li"))[0] == "Raises your faith 5"
  expect tab.texts(css(".pupils th"))
    == ["Line", "Habits given", "Useless bell", "Stingy bell", "Report"]
  expect tab.texts(css(".pupils tbody tr")) == [
    "1 Forecaster +80 +50 Open",
    "2 Collector +50 +10 Open",
    "3 Experimenter 0 +40 Open",
    "4 Scorekeeper or Experimenter +10 +25 Open",
    "5 None −30 +70 Open",
    "6 Scorekeeper +25 +45 Open",
  ]
}

test "a shared class has the lines that weren't counted, with their reasons" {
  tab = open_tab(link_to_class(eight_lines))
  expect attendance(tab) == "3 lines counted, 4 not counted."
  expect column(tab, 1) == ["1", "3", "8"] and tab.texts(css(".median b")) == ["+50", "+40"]
  expect tab.texts(css(".left-out li")) == [
    "Line 4: the same report as line 1",
    "Line 5: no link",
    "Line 6: more than one link",
    "Line 7: the link doesn't open",
  ]
}

// If this fails, class links that have been sent are refused.
test "a link that has been sent still opens, whatever its pupils were told" {
  tab = open_tab(
    [
      "/?roll#1=0e784e34.4812_80_50_50_90_40_10/2=dee5df3a.206_50_10_15_0_20_20",
      "/3=d7a6ec18.31_40_0_10_-10_-50_-20/4=29e8d309.58_-30_70_90_-85_100_-100",
      "/5=83666dc3.77_45_25_-10_20_-65_-20/6=3104d038.4812_60_0_-80_-40_80_-80",
      "/7=c2b480db.4812_50_25_-55_70_-80_80/8=a74d8e60.4812_60_-60_-40_-75_-25_45~~cf718660",
    ].join("")
  )
  expect attendance(tab) == "8 lines counted, 0 not counted."
  expect tab.texts(css(".median b")) == ["+50", "+32.5"]

  // The checksum has a word for each trust, habit and pull, and this class has every one of them.
  expect tab.texts(css(".trust-counts b")) == ["5", "1", "1", "1"]
  expect tab.texts(css(".given li"))
    == Habit.all.map(habit => "{habit.title} 1 alone 0 among others")
  expect tab.texts(css(".habit-counts footer p")) == ["0 given several habits", "1 given none"]
  expect tab.texts(css(".piles article:nth-child(3) li"))
    == ["Raises your faith 1", "Lowers your faith 3", "Ignored 3", "Can't tell 1"]
}

test "going back from a pupil's report finds the shared class in the same order" {
  tab = open_tab(link_to_class(six_links))
  tab.click("Useless bell")
  expect column(tab, 1) == ["5", "3", "4", "6", "2", "1"]
  tab.click("Open the report on line 3")
  expect tab.texts(css("h1")) == ["You judge like an Experimenter."]
  expect tab.address() == "/?report=d7a6ec18.31_40_0_10_-10_-50_-20"

  tab.back()
  expect attendance(tab) == six_counted and column(tab, 1) == ["5", "3", "4", "6", "2", "1"]
}

test "a shared class leaves the tab's own list, switch and game as they were" {
  hides_names = each(false, true)
  tab = open_game()
  tab.click("Watch Pip")
  wait(9300ms)
  tab.visit("/?class")
  paste_list(tab, g)
  if hides_names { tab.click("Hide names") }

  tab.visit(link_to_class(six_links))
  wait(1m)
  expect attendance(tab) == six_counted and not column(tab, 3).has("+60")

  tab.click("For teachers")
  expect tab.address() == "/?class" and tab.is_checked("Hide names") == hides_names
  if hides_names { tab.click("Hide names") }
  expect tab.value(box) == g and attendance(tab) == "1 line counted, 0 not counted."
  tab.click("Back to the game")
  expect tab.is_visible("Rat 1 of 6") and tab.is_visible("10 of 40 episodes seen")
}

test "a shared class and the tab's own each keep their order, and their names" {
  tab = open_tab(link_to_class(six_links))
  tab.click("Useless bell")
  tab.click("For teachers")
  paste_list(tab, seven_desks)
  expect column(tab, 1) == ["1", "2", "3", "4", "5", "6", "7"]
  tab.click("Name")
  expect tab.screen().contains("Desk")

  tab.back()
  expect column(tab, 1) == ["5", "3", "4", "6", "2", "1"] and not tab.screen().contains("Desk")
}

test "one class's link after another's shows each in turn, and a damaged one shows neither" {
  whole = link_to_class(six_links)
  tab = open_tab(whole)
  tab.visit(link_to_class(eight_lines))
  expect attendance(tab) == "3 lines counted, 4 not counted."
  tab.visit(whole.first_bytes(whole.size - 1))
  expect is_refused(tab) and not has_figures(tab)
  tab.back()
  tab.back()
  expect attendance(tab) == six_counted
}

test "a link that's cut anywhere shows no figures, even in a tab with a class of its own" {
  set_time_limit(120s)
  whole = link_to_class(six_links)
  tab = open_class(g)
  for size in 1..whole.size {
    tab.visit(whole.first_bytes(size))
    expect not has_figures(tab) and is_refused(tab) == (size >= "/?roll".size)
  }
}

test "a class's link whose # has been escaped is refused, and the game waits where it was" {
  tab = open_game()
  tab.click("Watch Pip")
  wait(9300ms)
  tab.visit("/?roll#1={code_a}~~3a74ee73")
  expect attendance(tab) == "1 line counted, 0 not counted."

  tab.visit("/?roll%231{each("=", "%3D")}{code_a}~~3a74ee73")
  wait(1m)
  expect is_refused(tab) and not has_figures(tab) and not tab.is_visible("Start over")
  tab.click("Play it yourself")
  expect tab.is_visible("Rat 1 of 6") and tab.is_visible("10 of 40 episodes seen")
}
