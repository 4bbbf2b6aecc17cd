import test_tabs { css }
import ../rules/pupils { a, b, c, nine_untidy_lines, seven_desks, six_desks }
import ./teacher { attendance, box, column, open_class, paste_list }

with test_tabs

test "each pupil has a row, in the list's order" {
  tab = open_class(six_desks)
  expect tab.texts(css(".pupils th"))
    == ["Line", "Name", "Habits given", "Useless bell", "Stingy bell", "Report"]
  expect tab.texts(css(".pupils tbody tr")) == [
    "1 Desk A Forecaster +80 +50 Open",
    "2 Desk B Collector +50 +10 Open",
    "3 Desk C Experimenter 0 +40 Open",
    "4 Desk D Scorekeeper or Experimenter +10 +25 Open",
    "5 Desk E None −30 +70 Open",
    "6 Desk F Scorekeeper +25 +45 Open",
  ]
}

test "a name is marked as repeated only when two counted reports have it" {
  tab = open_class(seven_desks)
  expect tab.texts(css(".pupils tr:has(.badge) td:first-child")) == ["1", "7"]
  expect column(tab, 2)[0] == "Desk A Name repeated"

  paste_list(tab, nine_untidy_lines)
  expect column(tab, 1) == ["1", "3", "9"] and column(tab, 2) == ["Desk A", "Line 3", "Desk C"]
}

test "the table sorts ratings by number, and numbered names in their order" {
  tab = open_class(six_desks)
  tab.click("Useless bell")
  expect column(tab, 4) == ["−30", "0", "+10", "+25", "+50", "+80"]

  paste_list(tab, "Ann {a}\n{b}{"\n".repeat(8)}{c}")
  tab.click("Name")
  expect column(tab, 2) == ["Ann", "Line 2", "Line 10"]
}

test "going back from a pupil's report finds the list and its order intact" {
  tab = open_class(six_desks)
  tab.click("Useless bell")
  tab.click("Open the report on line 3")
  expect tab.texts(css("h1")) == ["You judge like an Experimenter."]
  expect tab.address() == "/?report=d7a6ec18.31_40_0_10_-10_-50_-20"

  tab.back()
  expect tab.address() == "/?class" and tab.value(box) == six_desks
  expect attendance(tab) == "6 lines counted, 0 not counted."
  expect column(tab, 1) == ["5", "3", "4", "6", "2", "1"]
}

test "a row's link leads to this page, and holds nothing but the report" {
  tab = open_class(each(nine_untidy_lines, "{"\n".repeat(8)}Desk C {c}&name=Desk#Desk"))
  tab.click("Open the report on line 9")
  expect tab.address() == "/?report=d7a6ec18.31_40_0_10_-10_-50_-20"
  expect tab.texts(css("h1")) == ["You judge like an Experimenter."]
}

test "a very long name doesn't push the page or the table sideways" {
  tab = open_class("{"W".repeat(300)} {a}\n{seven_desks}")
  tab.resize(each(360, 700, 1280), 800)
  expect not tab.overflows_horizontally(css("html"))
  expect not tab.overflows_horizontally(css(".pupils :has(> table)"))
}
