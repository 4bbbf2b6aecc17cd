import test_tabs { BrowserTab, css, open_tab }
import ../player { link_to }
import ../rules/pupils { eight_lines, g, nine_untidy_lines, seven_desks, six_desks, six_links }
import ./teacher { all_figures, attendance, box, column, open_class, paste_list }

with test_tabs

const field = "Link to this class"

// Opens a copied link on another computer.
fn open_elsewhere(link: Str) -> BrowserTab {
  expect link.starts_with("http")
  open_tab("/?{link.cut('?').1 else ""}", browser: "projector")
}

fn expect_same_class(own: BrowserTab, shared: BrowserTab) {
  expect shared.texts(css("h1")) == ["A shared class"] and all_figures(shared) == all_figures(own)
  expect [1, 2, 3, 4].map(it => column(shared, it)) == [1, 3, 4, 5].map(it => column(own, it))
}

test "a copied link outlasts its tab" {
  tab = open_class(six_links)
  link = tab.value(field)
  expect tab.attribute(field, "readonly") is not none and not tab.is_visible("Copied.")
  tab.click("Copy link")
  expect tab.is_visible("Copied.") and tab.copied() == link

  figures = all_figures(tab)
  tab.close()
  shared = open_elsewhere(link)
  expect attendance(shared) == "6 lines counted, 0 not counted." and all_figures(shared) == figures
}

test "a link shows the figures and the rows that were on the page" {
  tab = open_class(each(six_links, seven_desks, eight_lines, nine_untidy_lines, "\n\n{g}"))
  expect_same_class(tab, open_elsewhere(tab.value(field)))
}

test "the link follows each edit, and an earlier one keeps its class" {
  tab = open_class(six_links)
  first = tab.value(field)
  tab.click("Copy link")
  paste_list(tab, "{six_links}\n{g}")
  expect tab.value(field) != first and not tab.is_visible("Copied.")

  seven = open_elsewhere(tab.value(field))
  expect attendance(seven) == "7 lines counted, 0 not counted."
  expect seven.texts(css(".median b")) == ["+25", "+40"]
  expect attendance(open_elsewhere(first)) == "6 lines counted, 0 not counted."
}

test "one key changes the link, and takes away the word that it was copied" {
  tab = open_tab("/?class")
  tab.type(box, "{six_links}\n")
  tab.click("Copy link")
  expect tab.is_visible("Copied.")
  tab.press_in(box, "x")
  expect tab.is_focused(box) and not tab.is_visible("Copied.")

  tab.click("Copy link")
  expect tab.is_visible("Copied.") and tab.copied() == tab.value(field)
  expect attendance(open_elsewhere(tab.value(field))) == "6 lines counted, 1 not counted."
}

test "with nobody counted, there's neither field nor button" {
  tab = open_class(g)
  expect tab.screen().contains(field) and tab.is_visible("Copy link")
  tab.type(box, each("", "absent"))
  expect not tab.screen().contains(field) and tab.count(css("input[readonly]")) == 0
  expect not tab.is_visible("Copy link")
}

test "the link is the same with names, with hidden names and with none" {
  tab = open_class(six_desks)
  named = tab.value(field)
  expect not named.contains("Desk") and named == open_class(six_links).value(field)
  tab.click("Hide names")
  expect tab.value(field) == named
}

test "nothing of a line but its report gets into the link" {
  link = open_class("{nine_untidy_lines}\nDesk H {g}&name=Desk#Desk").value(field)
  expect ["Desk", "absent", "thanks", "mail", "school"].all(word => not link.contains(word))
}

test "200 pupils' link opens, gives a server nothing, and neither page overflows a phone" {
  set_time_limit(120s)
  links = List.filled_by(200, pupil => {
    link_to(999_999 - pupil, [-100, 5 * (pupil % 41) - 100, -100, -100, -100, -100])
  })

  tab = open_class(links.join("\n"))
  expect tab.value(field).cut('#').0.ends_with("/?roll")
  shared = open_elsewhere(tab.value(field))
  expect attendance(shared) == "200 lines counted, 0 not counted."
  expect shared.count(css(".pupils tbody tr")) == 200
  expect_same_class(tab, shared)

  for page in [tab, shared] {
    page.resize(360, 800)
    expect not page.overflows_horizontally(css("html"))
  }
}
