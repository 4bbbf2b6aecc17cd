import test_tabs { BrowserTab, css, open_tab, wait }
import ../player { link_to, open_game, open_game_after }
import ../rules/pupils { a, b, c, code_a, d, e, f, g, nine_untidy_lines, seven_desks, six_desks }
import ./teacher { all_figures, attendance, box, column, open_class, paste_list }

with test_tabs

const five_reasons: List<Text> = [
  "Line 4: the same report as line 1",
  "Line 5: no link",
  "Line 6: more than one link",
  "Line 7: the link doesn't open",
  "Line 8: the link doesn't open",
]

fn gives_the_bells_away(tab: BrowserTab) -> Bool {
  shown = tab.screen().lower_ascii()
  ["useless", "generous", "stingy", "faith", "true effect"].any(word => shown.contains(word))
}

test "the first screen and both kinds of report lead to the class page" {
  tab = match each(0..3) {
    0 => open_tab("/")
    1 => open_game_after(4812, [80, 50, 50, 90, 40, 10])
    else => open_tab(link_to(4812, [80, 50, 50, 90, 40, 10]))
  }

  tab.click("For teachers")
  expect tab.address() == "/?class" and tab.texts(css("h1")) == ["See the whole class"]
  expect attendance(tab) == "" and not gives_the_bells_away(tab)
}

test "an address with both a report and a class opens the report" {
  tab = open_tab(each("/?class&report={code_a}", "/?report={code_a}&class=7b"))
  expect tab.texts(css("h1")) == ["You judge like a Forecaster."] and gives_the_bells_away(tab)
  expect not tab.is_visible("Back to the game")
}

test "README.md's list gives the figures that it says" {
  lines = [
    "Ana http://127.0.0.1:8080/?report={code_a}",
    "Ben http://127.0.0.1:8080/?report=dee5df3a.206_50_10_15_0_20_20",
    "Cal http://127.0.0.1:8080/?report=d7a6ec18.31_40_0_10_-10_-50_-20",
    "Dee was absent",
  ]

  tab = open_class(lines.join("\n"))
  expect all_figures(tab)[..2] == ["3 lines counted, 1 not counted.", "Line 4: no link"]
  expect tab.texts(css(".trust-counts b")) == ["2", "0", "1", "0"]
  expect tab.texts(css(".median b")) == ["+50", "+40"]
  expect column(tab, 2) == ["Ana", "Ben", "Cal"]
  expect column(tab, 3) == ["Forecaster", "Collector", "Experimenter"]
}

test "the lines that weren't counted are listed with their reasons" {
  tab = open_class(six_desks)
  expect attendance(tab) == "6 lines counted, 0 not counted." and tab.count(css(".left-out")) == 0
  paste_list(tab, nine_untidy_lines)
  expect attendance(tab) == "3 lines counted, 5 not counted."
  expect tab.texts(css(".left-out li")) == five_reasons
}

test "links that come with punctuation from mail or a spreadsheet count, under their whole names" {
  lines = [
    "Desk A:{a}",
    "Desk B;{b};7b",
    "Desk C\u{a0}{c}\u{a0}",
    "Desk D <{d}>",
    "\"Desk E, row 2\",\"{e}\"",
    "Desk F (late) {f}.",
    "Desk G ({g})!",
  ]

  tab = open_class(lines.join("\n"))
  expect attendance(tab) == "7 lines counted, 0 not counted."
  expect tab.texts(css(".median b")) == ["+25", "+40"]
  expect column(tab, 2)
    == ["Desk A", "Desk B", "Desk C", "Desk D", "Desk E, row 2", "Desk F (late)", "Desk G"]
  for index, link in [a, b, c, d, e, f, g] {
    expect tab.attribute("Open the report on line {index + 1}", "href")
      == link.replace("http://bell.example", ".")
  }
}

test "punctuation doesn't get a repeated, doubled or damaged link counted" {
  lines = [
    "<{a}>",
    "Desk B: {a}.",
    "Desk C {b};{c}",
    "Desk D {f.first_bytes(f.size - 1)}.",
    "Desk E {e}x",
    "Desk F:/?report=2d03b64f.4812_60_10_0_20_20_20",
  ]

  tab = open_class(lines.join("\n"))
  expect column(tab, 1) == ["1", "6"] and column(tab, 2) == ["Line 1", "Desk"]
  expect tab.texts(css(".left-out li")) == [
    "Line 2: the same report as line 1",
    "Line 3: more than one link",
    "Line 4: the link doesn't open",
    "Line 5: the link doesn't open",
  ]
}

test "a link doesn't count if it's split by a semicolon, is a class's, or has been escaped" {
  lines = [
    "Desk A /?from=a;b&report={code_a}",
    "Desk B /?roll#1={code_a}~~3a74ee73",
    "/?report={code_a} Desk C",
    "Desk D /?report%3Ddee5df3a.206_50_10_15_0_20_20",
  ]

  tab = open_class(lines.join("\n"))
  expect attendance(tab) == "1 line counted, 3 not counted." and column(tab, 2) == ["Line 3"]
  expect tab.texts(css(".left-out li"))
    == ["Line 1: the link doesn't open", "Line 2: no link", "Line 4: no link"]
}

test "the page follows each key, and gives nothing away until someone is counted" {
  tab = open_tab("/?class")
  tab.type(box, "Ann {b.first_bytes(b.size - 1)}")
  expect attendance(tab) == "0 lines counted, 1 not counted." and not gives_the_bells_away(tab)
  expect tab.texts(css(".left-out li")) == ["Line 1: the link doesn't open"]
  tab.press("0")
  expect attendance(tab) == "1 line counted, 0 not counted."
}

test "a link counts exactly when the part from its question mark on opens a report" {
  query = each(
    "?report={code_a}#top",
    "?from=mail&report={code_a}",
    "?from=100%&report={code_a}",
    "?report={code_a.replace(".", "%2e")}",
    "?%72eport={code_a}&report=",
    "?report={code_a}&report=7",
    "?report=7&report={code_a}",
    "?report&report={code_a}",
    "?myreport={code_a}",
    "??report={code_a}",
    "?from=mail;report={code_a}",
    "?from=mail#&report={code_a}",
    "?to=/?report={code_a}",
    "?report={code_a}.#top",
    "?report={code_a}+",
    "?report={code_a}%20",
    "?report={code_a.upper_ascii()}",
  )
  opens = open_tab("/{query}").is_visible("Your report")
  expect attendance(open_class("Ann https://other.example/a{query}")).starts_with("1") == opens
}

test "the game waits where it was, and the list and the switch outlast starting over" {
  tab = open_game()
  tab.click("Watch Pip")
  wait(9300ms)
  expect tab.is_visible("10 of 40 episodes seen")
  tab.visit("/?class")
  paste_list(tab, six_desks)
  tab.click("Hide names")
  wait(1m)
  tab.click("Back to the game")
  expect tab.is_visible("Rat 1 of 6") and tab.is_visible("10 of 40 episodes seen")

  tab.click("Start over")
  tab.click("Yes, start over")
  tab.click("For teachers")
  expect attendance(tab) == "6 lines counted, 0 not counted." and tab.is_checked("Hide names")
}

test "going back to the class page stops the episodes that it covers" {
  tab = open_game()
  tab.click("For teachers")
  tab.click("Back to the game")
  tab.click("Watch Pip")
  wait(2s)
  tab.back()
  wait(1m)
  tab.click("Back to the game")
  expect tab.is_visible("2 of 40 episodes seen")
}

test "each tab has its own list, which survives a reload and goes with the tab" {
  (first, second) = (open_class(six_desks), open_class("Ann {a}"))
  first.reload()
  expect first.value(box) == six_desks and attendance(first) == "6 lines counted, 0 not counted."
  expect second.value(box) == "Ann {a}" and attendance(second) == "1 line counted, 0 not counted."

  first.click("Hide names")
  expect not second.is_checked("Hide names")
  first.close()
  next = open_tab("/?class")
  expect next.value(box) == "" and attendance(next) == "" and not gives_the_bells_away(next)
  expect not next.is_checked("Hide names") and next.count(css("h2")) == 0
  expect next.stored_keys(each(:local, :device, :unsent)).is_empty()
}

// If this fails, a teacher loses their list, or the names that they hid are shown.
test "a list and a switch that have already been saved are still read" {
  tab = open_tab("/?class")
  tab.store(:tab, "class", `"Desk A /?report=0e784e34.4812_80_50_50_90_40_10\nabsent"`)
  tab.store(:tab, "hide-names", "true")
  tab.reload()
  expect attendance(tab) == "1 line counted, 1 not counted." and column(tab, 2) == ["Line 1"]
  tab.click("Hide names")
  expect column(tab, 2) == ["Desk A"]
}

test "going back to an earlier copy of the page finds the latest list" {
  tab = open_class(six_desks)
  tab.visit("/?class=again")
  paste_list(tab, "Ann {a}")
  tab.back()
  expect tab.address() == "/?class"
  expect tab.value(box) == "Ann {a}" and attendance(tab) == "1 line counted, 0 not counted."
}

test "a browser is asked not to send names to its spelling checker or its translator" {
  tab = open_class(six_desks)
  expect tab.attribute(box, "spellcheck") == "false" and tab.attribute(box, "autocomplete") == "off"
  expect tab.count(css("textarea[translate=no]")) == 1
    and tab.count(css(".name[translate=no]")) == 6
}

test "the list is still counted when the browser won't save it" {
  tab = open_tab("/?class")
  tab.set_storage_full(true)
  paste_list(tab, six_desks)
  expect tab.value(box) == six_desks and attendance(tab) == "6 lines counted, 0 not counted."
}

test "the findings come in order" {
  expect open_class(six_desks).texts(css("h2"))
    == ["Faith in a useless bell", "The piles that moved them", "How they judge a bell", "Pupils"]
}

fn shows_a_desk(tab: BrowserTab) -> Bool {
  attributes = ["aria-label", "title", "data-tip", "data-label", "href", "id", "value"]
  tab.screen().contains("Desk")
    or tab.title().contains("Desk")
    or attributes.any(name => tab.count(css("[{name}*=Desk]")) > 0)
}

test "hiding names takes away the box and every name, and changes no figure" {
  tab = open_class(nine_untidy_lines)
  before = all_figures(tab)
  expect not tab.is_checked("Hide names") and shows_a_desk(tab) and before.size == 5

  tab.click("Hide names")
  always(() => not shows_a_desk(tab), () => tab.reload())
  expect tab.is_checked("Hide names") and tab.count(css("textarea")) == 0
  expect column(tab, 2) == ["Line 1", "Line 3", "Line 9"]
  expect all_figures(tab) == before and tab.texts(css(".left-out li")) == five_reasons

  tab.click("Hide names")
  expect tab.value(box) == nine_untidy_lines and column(tab, 2) == ["Desk A", "Line 3", "Desk C"]
}

test "hidden names don't show through the table's order, or on the way to a report and back" {
  tab = open_class(seven_desks)
  tab.click("Name")
  expect column(tab, 1) == ["1", "7", "2", "3", "4", "5", "6"]
  tab.click("Hide names")
  expect column(tab, 1) == ["1", "2", "3", "4", "5", "6", "7"]
  expect column(tab, 2)[..2] == ["Line 1 Name repeated", "Line 2"]
  always(
    () => not shows_a_desk(tab),
    () => {
      tab.click("Open the report on line 7")
      tab.back()
    },
  )
}

test "nothing that's pressed at random breaks the class page" {
  set_time_limit(120s)
  open_class(nine_untidy_lines).run_random_steps(40)
}
