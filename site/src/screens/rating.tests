import test_tabs { BoundingBox, BrowserTab, becomes_true, css, open_blank_tab, wait }
import ../player { open_game, rate, skip_rat }

with test_tabs

const question = "Does Pip's bell work?"

test "the question waits until the last episode has had its time" {
  tab = open_game()
  tab.click("Watch Pip")
  wait(37.7s)
  expect tab.is_visible("40 of 40 episodes seen") and not tab.is_visible("Lock it in")
  wait(1s)
  expect tab.is_visible("Lock it in") and tab.is_focused(css("#rating"))
}

test "the slider says what it means, and Enter gives no answer" {
  tab = open_game()
  skip_rat(tab)
  tab.type(css("#rating"), "-35")
  expect tab.texts(css(".reading > *")) == ["−35", "Ringing makes a treat less likely"]
  tab.press("enter")
  expect tab.is_visible("Lock it in")
}

test "the next rat waits to be started, and its slider starts from zero" {
  tab = open_game()
  skip_rat(tab)
  rate(tab, 60)
  tab.click("Next rat")
  wait(5s)
  expect tab.is_visible("Meet Mabel") and tab.count(css(".dealt")) == 0
  skip_rat(tab)
  expect tab.value(css("#rating")) == "0"
}

// Touches the middle of a place in the window, whatever is there now.
fn tap_at(tab: BrowserTab, place: BoundingBox) {
  page = tab.bounding_box(css("html"))
  (x, y) = (place.x + place.width / 2.0, place.y + place.height / 2.0)
  tab.finger_down(css("html"), x - page.x, y - page.y)
  tab.finger_up()
}

test "on a small phone, a tap that's too late for the episodes leaves the question waiting" {
  set_time_limit(120s)
  (width, height, control) = each((360, 500, "Pause"), (390, 520, "Pause"), (800, 280, "Slow"))
  tab = open_blank_tab()
  tab.add_touch_screen()
  tab.resize(width, height)
  tab.visit("/")
  tab.tap("Watch Pip")
  wait(37.7s)
  place = tab.bounding_box(control)
  expect becomes_true(1s, () => tab.is_visible(question))
  expect tab.bounding_box("Lock it in").overlaps(place)

  wait(each(150ms, 900ms))
  tap_at(tab, place)
  wait(5s)
  expect tab.is_visible(question)
  tab.reload()
  expect tab.is_visible(question)
}
