import json
import test_tabs { BoundingBox, BrowserTab, becomes_true, css, open_blank_tab, wait }
import ../player { open_game, rate, reload_with, skip_rat }
import ../rules/playing

with test_tabs

const question = "Does Pip's bell work?"

test "the question waits until the last episode has had its time" {
  tab = open_game()
  tab.click("Watch Pip")
  wait(37.7s)
  expect tab.is_visible("40 of 40 episodes seen") and not tab.is_visible("Lock it in")
  wait(1s)
  expect tab.is_visible("Lock it in") and tab.is_focused(css("#rating"))
}

test "the slider says what it means, and Enter gives no answer" {
  tab = open_game()
  skip_rat(tab)
  tab.type(css("#rating"), "-35")
  expect tab.texts(css(".reading > *")) == ["−35", "Ringing makes a treat less likely"]
  tab.press("enter")
  expect tab.is_visible("Lock it in")
}

test "the next rat waits to be started, and its slider starts from zero" {
  tab = open_game()
  skip_rat(tab)
  rate(tab, 60)
  tab.click("Next rat")
  wait(5s)
  expect tab.is_visible("Meet Mabel") and tab.count(css(".dealt")) == 0
  skip_rat(tab)
  expect tab.value(css("#rating")) == "0"
}

// Touches the middle of a place in the window, whatever is there now.
fn tap_at(tab: BrowserTab, place: BoundingBox) {
  page = tab.bounding_box(css("html"))
  (x, y) = (place.x + place.width / 2.0, place.y + place.height / 2.0)
  tab.finger_down(css("html"), x - page.x, y - page.y)
  tab.finger_up()
}

test "on a small phone, a tap that's too late for the episodes leaves the question waiting" {
  set_time_limit(120s)
  (width, height, control) = each((360, 500, "Pause"), (390, 520, "Pause"), (800, 280, "Slow"))
  tab = open_blank_tab()
  tab.add_touch_screen()
  tab.resize(width, height)
  tab.visit("/")
  tab.tap("Watch Pip")
  wait(37.7s)
  place = tab.bounding_box(control)
  expect becomes_true(1s, () => tab.is_visible(question))
  expect tab.bounding_box("Lock it in").overlaps(place)

  wait(each(150ms, 900ms))
  tap_at(tab, place)
  wait(5s)
  expect tab.is_visible(question)
  tab.reload()
  expect tab.is_visible(question)
}

// Plays a rat's last episode, and stops at the moment that its question appears.
fn play_to_question(tab: BrowserTab, turn: Int) {
  var session = playing.play(4812, List.filled(turn, 20))
  for _ in 0..39 { session.see_episode() }

  reload_with(tab, json.encode(session))
  tab.click("Resume")
  wait(949ms)
  expect not tab.is_visible("Lock it in")
  wait(1ms)
  expect tab.is_visible("Lock it in")
}

type Tool = finger | mouse | keyboard

// How late a press begins, and how long it's held. There's one for each rat.
const early_presses = [
  (0ms, 0ms),
  (150ms, 80ms),
  (500ms, 499ms),
  (900ms, 200ms),
  (999ms, 0ms),
  (999ms, 900ms),
]

// A key acts at once. A finger or a mouse acts when it's let go.
fn press_button(tab: BrowserTab, tool: Tool, held: Duration) {
  match tool {
    :finger => {
      tab.finger_down("Lock it in", 20.0, 20.0)
      wait(held)
      tab.finger_up()
    }
    :mouse => {
      tab.point_at("Lock it in", 20.0, 20.0)
      tab.pointer_down()
      wait(held)
      tab.pointer_up()
    }
    :keyboard => tab.press_in("Lock it in", "enter")
  }
}

test "the button looks unavailable for a second, and then takes even a slider that hasn't moved" {
  tab = open_game()
  play_to_question(tab, 0)
  wait(999ms)
  expect tab.is_disabled("Lock it in")
  wait(501ms)
  expect tab.is_enabled("Lock it in")
  tab.click("Lock it in")
  wait(3s)
  expect tab.texts(css(".figures .you")) == ["You said 0"]

  tab.click("Next rat")
  tab.click("Watch Mabel")
  expect becomes_true(39s, () => tab.is_visible("Does Mabel's bell work?"))
  tab.type(css("#rating"), "40")
  expect tab.texts(css(".reading strong")) == ["+40"] and tab.is_disabled("Lock it in")
  wait(1.5s)
  tab.click("Lock it in")
  wait(3s)
  expect tab.texts(css(".figures .you")) == ["You said +40"]
}

// This presses the button itself, since some window may put it under any of the controls.
test "no press that begins in the question's first second gives a rating, and the next one does" {
  set_time_limit(120s)
  (early, meant) = (each(Tool.finger, :mouse, :keyboard), each(Tool.finger, :mouse, :keyboard))
  tab = open_game()
  for turn, (late_by, held) in early_presses {
    play_to_question(tab, turn)
    tab.type(css("#rating"), "40")
    wait(late_by)
    press_button(tab, early, held)
    expect tab.is_visible("Lock it in")

    wait(1s - late_by)
    press_button(tab, meant, 50ms)
    expect not tab.is_visible("Lock it in")
  }

  wait(3s)
  expect tab.texts(css(".figures .you")) == ["You said +40"]
}

test "a reload asks the question afresh, with the slider at zero and another second to wait" {
  tab = open_game()
  skip_rat(tab)
  tab.type(css("#rating"), "40")
  expect tab.is_enabled("Lock it in")

  tab.reload()
  expect tab.is_visible(question) and tab.value(css("#rating")) == "0"
  expect tab.is_disabled("Lock it in")
  wait(1.5s)
  expect tab.is_enabled("Lock it in")
}
