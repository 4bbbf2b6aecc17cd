import test_tabs { css, wait }
import ../player { open_game, rate, skip_rat }

with test_tabs

test "the question waits until the last episode has had its time" {
  tab = open_game()
  tab.click("Watch Pip")
  wait(37.7s)
  expect tab.is_visible("40 of 40 episodes seen") and not tab.is_visible("Lock it in")
  wait(1s)
  expect tab.is_visible("Lock it in") and tab.is_focused(css("#rating"))
}

test "the slider says what it means, and Enter gives no answer" {
  tab = open_game()
  skip_rat(tab)
  tab.type(css("#rating"), "-35")
  expect tab.texts(css(".reading > *")) == ["−35", "Ringing makes a treat less likely"]
  tab.press("enter")
  expect tab.is_visible("Lock it in")
}

test "the next rat waits to be started, and its slider starts from zero" {
  tab = open_game()
  skip_rat(tab)
  rate(tab, 60)
  tab.click("Next rat")
  wait(5s)
  expect tab.is_visible("Meet Mabel") and tab.count(css(".dealt")) == 0
  skip_rat(tab)
  expect tab.value(css("#rating")) == "0"
}
