import json
import random
import test_tabs { BrowserTab, css, wait }
import ../player { note_episodes, open_game, open_game_after, play_rat, saved_session }
import ../rules/session { Session }

with test_tabs

test "nothing plays until it's asked to" {
  tab = open_game()
  wait(10s)
  expect tab.count(css(".caption")) == 0 and tab.count(css(".dealt")) == 0
}

test "the first rat shows 40 episodes, with treats as likely after silence as after a ring" {
  tab = open_game()
  tab.click("Watch Pip")
  var noted = List<Text>()
  note_episodes(tab, 40s, edit noted)
  expect noted.size == 40 and tab.count(css(".dealt")) == 40
  expect noted.count(it => it.starts_with("Bell")) == 30
  expect noted.count(it => it == "Bell Treat") == 3 * noted.count(it => it == "Silence Treat")
}

test "the drawing does what its captions say" {
  tab = open_game()
  tab.click("Watch Pip")
  for _ in 0..40 {
    tab.click("Step")
    wait(1s)
    captions = tab.texts(css(".caption"))
    expect (tab.count(css(".peal")) == 1) == (captions[0] == "Bell")
    expect (tab.count(css(".treat")) == 1) == (captions[1] == "Treat")
    expect tab.texts(css(".panel [role=status]")) == ["{captions[0]}, {captions[1].lower_ascii()}"]
  }
}

test "pausing at any moment neither repeats an episode nor drops one" {
  tab = open_game()
  tab.click("Watch Pip")
  var noted = List<Text>()
  for round in 0..12 {
    note_episodes(tab, 600ms + 150ms * round, edit noted)
    tab.click("Pause")
    note_episodes(tab, 1s, edit noted)
    expect tab.is_visible("{noted.size} of 40 episodes seen")
    tab.click("Resume")
  }

  note_episodes(tab, 30s, edit noted)
  expect noted.size == 40
}

type Interruption = toggle | step | fast | hide | reload | cancel_start_over

fn interrupt(tab: BrowserTab, interruption: Interruption) {
  match interruption {
    :toggle => tab.click(css("button.toggle"))
    :step => tab.click("Step")
    :fast => tab.click("Fast")
    :hide => {
      tab.hide()
      tab.show()
    }
    :reload => tab.reload()
    :cancel_start_over => {
      tab.click("Start over")
      tab.click("Cancel")
    }
  }
}

test "however a rat is interrupted, the outcomes that appear are its 40 episodes, in order" {
  set_time_limit(120s)
  var rng = random.new(each(0..2))
  tab = open_game()
  tab.click("Watch Pip")
  wait(700ms)
  saved = saved_session(tab)
  :watching(rat, _) = json.decode<Session>(saved).stage else panic("no rat is being watched")

  var shown = List<Text>(), was_showing = false
  while shown.size < 40 {
    if not shown.is_empty() and rng.below(4) == 0 {
      interrupt(tab, Interruption.all[rng.below(Interruption.all.size)])
    } else {
      // This is shorter than any beat, so none can pass unnoticed.
      wait(90ms)
    }

    captions = tab.texts(css(".caption"))
    if captions.size == 2 and not was_showing { shown.push(captions.join("_").lower_ascii()) }
    was_showing = captions.size == 2
    expect tab.texts(css(".counter")) == ["{shown.size} of 40 episodes seen"]
    if rng.below(2) == 0 and tab.is_visible("Resume") { tab.click("Resume") }
  }

  expect shown == rat.episodes.map(episode => "{episode.name}")
}

test "whatever is pressed, and whenever, each half of an episode stays long enough to be seen" {
  set_time_limit(120s)
  var rng = random.new(each(0..2))
  tab = open_game()
  tab.click("Watch Pip")

  // This is how long the fast pace shows no caption, one caption, and both.
  shortest = [0ms, 195ms, 318ms]
  presses = Interruption.all.filter(it => it != :reload)
  var captions = 0, since = Clock.monotonic()
  while tab.count(css(".dealt")) < 15 {
    if rng.below(8) == 0 {
      interrupt(tab, presses[rng.below(presses.size)])
      if rng.below(2) == 0 and tab.is_visible("Resume") { tab.click("Resume") }
    } else {
      wait(30ms)
    }

    now_showing = tab.count(css(".caption"))
    if now_showing != captions {
      // A caption may have been there for up to one wait before it was noticed.
      expect Clock.monotonic() - since + 30ms >= shortest[captions]
      (captions, since) = (now_showing, Clock.monotonic())
    }
  }
}

test "Step plays one episode and holds it, even if it's pressed twice" {
  tab = open_game()
  tab.click("Watch Pip")
  tab.double_click("Step")
  wait(10s)
  expect tab.is_visible("1 of 40 episodes seen") and tab.count(css(".caption")) == 2
  tab.click("Step")
  wait(10s)
  expect tab.is_visible("2 of 40 episodes seen") and tab.is_visible("Resume")
}

test "Step doesn't take away an outcome that has only just appeared" {
  tab = open_game()
  tab.click("Watch Pip")
  wait(470ms)
  expect tab.is_visible("1 of 40 episodes seen") and tab.count(css(".caption")) == 2
  tab.click("Step")
  wait(400ms)
  expect tab.is_visible("1 of 40 episodes seen") and tab.count(css(".caption")) == 2

  // The press isn't lost.
  wait(10s)
  expect tab.is_visible("2 of 40 episodes seen") and tab.is_visible("Resume")
}

test "a hidden tab pauses, and stays paused when it comes back" {
  tab = open_game()
  tab.click("Watch Pip")
  wait(2s)
  tab.hide()
  wait(1m)
  tab.show()
  wait(5s)
  expect tab.is_visible("2 of 40 episodes seen") and tab.is_visible("Resume")
}

test "the pace sets how many episodes play in ten seconds" {
  (pace, count) = each(("Slow", 6), ("Brisk", 11), ("Fast", 16))
  tab = open_game()
  tab.click("Watch Pip")
  tab.click(pace)
  wait(10s)
  expect tab.count(css(".dealt")) == count
}

test "a later rat is introduced with the habits that it's there to separate" {
  tab = open_game()
  _ = play_rat(tab, _ => 40)
  expect tab.count(css(".suspects")) == 0

  // The piles are 21, 9, 7, 3 and 4, 6, 3, 27, so the habits miss by 0, 20, 10, 0, 42, 37 and 45.
  _ = play_rat(tab, _ => 10)
  expect tab.texts(css(".suspects s")) == ["Optimist", "Experimenter"]
  expect tab.texts(css(".purpose")) == [
    "Otto was picked to tell Collector, Treat Tracer, Forecaster, Bell Watcher and Scorekeeper apart.",
  ]
}

test "all seven habits are listed, and a lone one is tested against the next closest" {
  tab = open_game_after(4812, [80, 50])
  expect tab.texts(css(".suspects :is(b, s)")) == [
    "Collector",
    "Bell Watcher",
    "Forecaster",
    "Treat Tracer",
    "Optimist",
    "Scorekeeper",
    "Experimenter",
  ]
  expect tab.texts(css(".suspects b")) == ["Forecaster"]
  expect tab.texts(css(".purpose")) == ["Otto was picked to test Forecaster against Scorekeeper."]
}

test "a habit that's struck out can come back, and the list says so" {
  tab = open_game_after(4812, [80, 50])
  expect tab.texts(css(".suspects s")).has("Treat Tracer")
  expect tab.has_text(css(".suspects"), "Later answers can bring back a habit")

  // Otto's piles are 5, 5, 27 and 3, so the misses are now 104, 110, 65, 55, 170, 50 and 90.
  _ = play_rat(tab, _ => -40)
  expect tab.texts(css(".suspects b")) == ["Forecaster", "Treat Tracer", "Scorekeeper"]
}

fn is_in_window(tab: BrowserTab, target: Str, height: Int) -> Bool {
  box = tab.bounding_box(target)
  box.y > -1.0 and box.y + box.height < F64(height) + 1.0
}

// This is a 1920 by 1080 screen at a zoom of 400%.
test "the box is in sight when a rat is resumed in a small window" {
  set_time_limit(120s)
  tab = open_game()
  tab.resize(480, 235)
  tab.click("Watch Pip")
  wait(2s)
  tab.click("Pause")
  tab.click("Resume")
  wait(2s)
  expect tab.is_visible("4 of 40 episodes seen")
  expect is_in_window(tab, css(".scene"), 235)
}

test "in any window, the whole box stays in sight of whoever uses its controls" {
  set_time_limit(120s)
  tab = open_game()
  tab.click("Watch Pip")
  for (width, height) in [(320, 256), (455, 220), (340, 440), (568, 220), (932, 360), (1280, 420)] {
    tab.resize(width, height)
    for distance in [1000.0, -1000.0] {
      tab.scroll_by(css(".scene"), 0.0, distance)
      expect is_in_window(tab, css(".scene"), height)
    }

    for control in ["Fast", "Slow", "Step", "Resume"] {
      tab.focus(control)
      tab.press("space")
      expect is_in_window(tab, css(".scene"), height) and is_in_window(tab, css(":focus"), height)
      expect not tab.bounding_box(css(".scene")).overlaps(tab.bounding_box(css(":focus")))
    }
  }
}
