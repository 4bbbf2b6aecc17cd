import test_tabs { BrowserTab, css, open_tab }
import ../player { Tally, are_in_piles, cards, link_for, link_to, number, open_game, play_session }
import ../rules/piles { Effect, Episode, Piles }
import ../rules/playing

with test_tabs

// The link of someone who goes by this rule, as nearly as the slider lets them.
fn link_by(seed: Int, judge: fn(Piles) -> Int) -> Text {
  link_for(playing.play_by(seed, (_, piles) => judge(piles).clamp(-100, 100) / 5 * 5))
}

fn bell_watcher(seen: Tally) -> Int { 2 * seen.bell_rate() - 100 }
fn optimist(seen: Tally) -> Int { 5 * (seen.bell_treat + seen.silence_treat) - 100 }

test "someone who only watches the rings is told so, and how much they passed over" {
  set_time_limit(120s)
  tab = open_game()
  rats = play_session(tab, bell_watcher)
  expect tab.texts(css("h1")) == ["You judge like a Bell Watcher."]
  expect tab.texts(css(".pull")) == ["Raises your faith", "Lowers your faith", "Ignored", "Ignored"]
  expect tab.texts(css(".blind-spot strong")) == ["{rats.sum(rat => rat.silences())} of them"]
  expect tab.texts(css(".attention small")) == [
    "{rats.sum(rat => rat.bell_treat)} episodes that should raise your faith",
    "{rats.sum(rat => rat.bell_nothing)} episodes that should lower your faith",
    "{rats.sum(rat => rat.silence_treat)} episodes that should lower your faith",
    "{rats.sum(rat => rat.silence_nothing)} episodes that should raise your faith",
  ]

  expect tab.texts(css(".faith h2")) == ["You trusted a useless bell more than one that worked."]
  expect tab.texts(css(".faith dd")).map(number) == [40, 0, -20, 30]
  expect tab.texts(css(".faith .lead")) == [
    "Pip's bell was followed by 21 treats, and made no difference at all. "
      + "Mabel's was followed by only 4, and raised the chance from 10% to 40%.",
  ]
}

test "someone who gives the chance of a treat after a ring heeds the rings with no treat" {
  tab = open_tab(link_by(4812, piles => piles.bell_rate()))
  expect tab.texts(css("h1")) == ["You judge like a Forecaster."]
  expect tab.texts(css(".pull")) == ["Raises your faith", "Lowers your faith", "Ignored", "Ignored"]
}

test "someone who counts treats is moved the wrong way by those that came in silence" {
  set_time_limit(120s)
  tab = open_game()
  _ = play_session(tab, optimist)
  expect tab.texts(css("h1")) == ["You judge like an Optimist."]
  expect tab.texts(css(".pull")) == ["Raises your faith", "Ignored", "Raises your faith", "Ignored"]
}

test "someone who looks back from the treats ignores both piles of empty dishes" {
  tab = open_tab(link_to(4812, [50, 25, -55, 70, -80, 80]))
  expect tab.texts(css("h1")) == ["You judge like a Treat Tracer."]
  expect tab.texts(css(".attention h3"))
    == ["Bell, treat", "Bell, nothing", "Silence, treat", "Silence, nothing"]
  expect tab.texts(css(".pull")) == ["Raises your faith", "Ignored", "Lowers your faith", "Ignored"]
}

test "someone who collects coincidences ignores every other pile" {
  tab = open_tab(link_to(4812, [60, 10, 0, 20, 20, 20]))
  expect tab.texts(css("h1")) == ["You judge like a Collector."]
  expect tab.texts(css(".pull")) == ["Raises your faith", "Ignored", "Ignored", "Ignored"]
  expect tab.texts(css(".doubt")) == [
    "This supposes that you have one of the seven habits below. If not, you may have gone by other piles.",
  ]
}

test "someone who gets every bell right heeds every pile" {
  set_time_limit(120s)
  tab = open_game()
  _ = play_session(tab, seen => seen.effect())
  expect tab.texts(css("h1")) == ["You judge like an Experimenter."]
  expect tab.count(css(".ignored")) == 0 and tab.count(css(".blind-spot")) == 0
  expect tab.texts(css(".faith h2")) == ["The generous bell didn't fool you."]
}

test "each habit's report has its own question and sketch" {
  (ratings, title, question, sketch) = each<(List<Effect>, Str, Str, Str)>(
    (
      [60, 10, 0, 20, 20, 20],
      "Collector",
      "a ring and a treat come together?",
      "Every coincidence",
    ),
    (
      [60, 0, -80, -40, 80, -80],
      "Bell Watcher",
      "When the bell rang",
      "You judge the rings fairly",
    ),
    (
      [80, 50, 50, 90, 40, 10],
      "Forecaster",
      "Even half and half counts",
      "To a Bell Watcher, half",
    ),
    ([50, 25, -55, 70, -80, 80], "Treat Tracer", "When a treat came", "You start from the treats"),
    ([60, -60, -40, -75, -25, 45], "Optimist", "plenty of treats", "When times are good"),
    ([30, 60, -10, -25, 25, 10], "Scorekeeper", "agree with the bell", "You use all four piles"),
    ([0, 40, 10, -10, -20, 20], "Experimenter", "likelier after a ring", "a control group"),
  )
  tab = open_tab(link_to(4812, ratings))
  expect tab.texts(css(".fits h3")) == [title] and tab.has_text(css("h1"), title)
  expect tab.has_text(css(".diagnosis blockquote"), question)
  expect tab.has_text(css(".fits .question"), question)
  expect tab.has_text(css(".diagnosis .lead"), sketch)
}

test "each pile's pull is beside that pile's card" {
  tab = open_tab(link_to(4812, [50, 25, -55, 70, -80, 80]))
  tiles = [1, 2, 3, 4].map(nth => ".attention li:nth-child({nth})")
  expect tiles.map(tile => tab.count(css("{tile} .rung")) > 0) == [true, true, false, false]
  expect tiles.map(tile => tab.count(css("{tile} .fed")) > 0) == [true, false, true, false]
  expect tab.texts(css(".attention .ignored h3")) == ["Bell, nothing", "Silence, nothing"]
  expect tab.texts(css(".blind-spot"))[0].starts_with("You watched 240 episodes")
}

test "someone who never moves the slider isn't given a habit" {
  set_time_limit(120s)
  tab = open_game()
  _ = play_session(tab, _ => 0)
  expect tab.texts(css("h1")) == ["No one habit explains your answers."]
  expect tab.texts(css(".pull")) == List.filled(4, "Can't tell")
  expect tab.texts(css(".standing"))[0] == "Poor fit" and tab.count(css(".fits")) == 0
}

test "each habit's chart has its own bands, the player's answers, and the total between them" {
  set_time_limit(120s)
  tab = open_game()
  rats = play_session(tab, bell_watcher)
  expect tab.texts(css(".habits h3"))[0] == "Bell Watcher"
  expect tab.texts(css(".standing")) == ["Fits"] + List<Text>.filled(6, "Ruled out")

  var missed = 0
  for turn, rat in rats {
    (low, high) = (min(rat.effect(), rat.effect() / 2), max(rat.effect(), rat.effect() / 2))
    missed += (bell_watcher(rat) - bell_watcher(rat).clamp(low, high)).abs()

    mark = ".experimenter g:nth-of-type({turn + 1})"
    top = measure(tab, "{mark} .band", "y")
    expect rating_at(top + 2.0) == high
    expect rating_at(top + measure(tab, "{mark} .band", "height") - 2.0) == low
    expect rating_at(measure(tab, "{mark} .answer", "cy")) == bell_watcher(rat)
  }

  expect tab.texts(css(".experimenter .missed")) == ["Missed by {missed} points in all"]
}

test "the seven cards leave no row part empty, on a desktop, a tablet or a phone" {
  set_time_limit(120s)
  tab = open_tab(link_to(4812, [80, 50, 50, 90, 40, 10]))
  for (width, rows) in [(1920, 3), (1280, 3), (800, 4), (680, 4), (660, 7), (340, 7)] {
    tab.resize(width, 800)
    whole = tab.bounding_box(css(".habits"))
    boxes = List.filled_by(7, index => tab.bounding_box(css(".habits > :nth-child({index + 1})")))
    expect boxes.count(box => box.x < whole.x + 1.0) == rows
    expect boxes.count(box => box.x + box.width > whole.x + whole.width - 1.0) == rows
    expect not tab.overflows_horizontally(css("html"))
  }
}

test "each dotted line runs from an answer to the nearer end of its bar" {
  tab = open_tab(link_to(4812, [55, -10, 0, 30, 80, -45]))

  // The effects are 0, 40, -80, 80, -50 and 50.
  expect dotted_lines(tab, "experimenter")
    == [(55, 0), (-10, 20), (0, -40), (30, 40), (80, -25), (-45, 25)]

  // The first answer is inside its bar of 30 to 60, so its line has no length.
  expect dotted_lines(tab, "bell_watcher")
    == [(55, 55), (-10, 0), (0, -40), (30, 40), (80, -40), (-45, 40)]
  expect tab.texts(css(".bell_watcher .missed"))
    == ["Missed by {10 + 40 + 10 + 120 + 85} points in all"]
}

test "a chart's scale, its rats' names and its description match its marks" {
  tab = open_tab(link_to(4812, [55, -10, 0, 30, 80, -45]))
  expect tab.texts(css(".experimenter svg > text")) == ["+100", "0", "−100"]
  for nth, level in [100, 0, -100] {
    grid = ".experimenter .grid:nth-of-type({nth + 1})"
    expect ["y1", "y2"].map(end => rating_at(measure(tab, grid, end))) == [level, level]
  }

  expect tab.texts(css(".experimenter g text"))
    == ["Pip", "Mabel", "Otto", "Juniper", "Basil", "Clover"]
  expect tab.attribute(css(".experimenter svg"), "aria-label")
    == "Pip: 0 to 0, and you said +55. Mabel: +20 to +40, and you said −10. "
      + "Otto: −80 to −40, and you said 0. Juniper: +40 to +80, and you said +30. "
      + "Basil: −50 to −25, and you said +80. Clover: +25 to +50, and you said −45."
}

fn dotted_lines(tab: BrowserTab, habit: Str) -> List<(Int, Int)> {
  List.filled_by(6, turn => {
    line = ".{habit} g:nth-of-type({turn + 1}) .miss"
    (rating_at(measure(tab, line, "y1")), rating_at(measure(tab, line, "y2")))
  })
}

fn measure(tab: BrowserTab, selector: Str, name: Str) -> F64 {
  tab.attribute(css(selector), name)?.to_float() else panic("{selector} has no {name}")
}

// A chart has +100 at a height of 9, and -100 at 139.
fn rating_at(y: F64) -> Int {
  (100.0 - (y - 9.0) * 200.0 / 130.0).round().to_int_clamped(-999, 999)
}

test "the table has each rat's counts, and sorts by number" {
  set_time_limit(120s)
  tab = open_game()
  rats = play_session(tab, bell_watcher)
  for turn, rat in rats {
    cells = tab.texts(css(".record tbody tr:nth-child({turn + 1}) > *"))
    counts = [rat.bell_treat, rat.bell_nothing, rat.silence_treat, rat.silence_nothing]
    expect cells[1..7].map(number) == counts[..] + [rat.effect(), bell_watcher(rat)]
  }

  expect tab.texts(css(".record .purpose"))[..2]
    == ["as the generous, useless bell", "as the stingy bell that works"]

  // After the openers, these four had missed by 0, 12, 25 and 27, and the others by 40 or more.
  expect tab.texts(css(".record .purpose"))[2]
    == "to tell Bell Watcher, Optimist, Collector and Treat Tracer apart"
  expect tab.texts(css(".record .purpose"))[5].starts_with("to test Bell Watcher against")

  tab.click(css(".record th button", text: "True effect"))
  expect tab.texts(css(".record .truth")).map(number) == rats.map(rat => rat.effect()).sorted()
}

test "the table's figures are under the right headings, and beside the right rats" {
  tab = open_tab(link_to(4812, [55, -10, 0, 30, 80, -45]))
  expect tab.texts(css(".record thead th")) == [
    "Rat",
    "Bell, treat",
    "Bell, nothing",
    "Silence, treat",
    "Silence, nothing",
    "True effect",
    "You said",
    "Picked",
  ]
  expect tab.texts(css(".record .rat")) == ["Pip", "Mabel", "Otto", "Juniper", "Basil", "Clover"]
  expect tab.texts(css(".record tbody tr:nth-child(2) > *"))[1..7].map(number)
    == [5, 5, 3, 27, 40, -10]
}

test "two habits that both fit are both named" {
  // The Scorekeeper misses by 31, the Experimenter by 40, and the others by 98 or more.
  tab = open_tab(link_to(719600, [10, 25, -20, 15, -30, 5]))
  expect tab.texts(css("h1")) == ["You judge like a Scorekeeper or an Experimenter."]
  expect tab.texts(css(".fits h3")) == ["Scorekeeper", "Experimenter"]
  expect tab.has_text(css(".diagnosis"), "The Scorekeeper is as close as any")
  expect tab.has_text(css(".diagnosis"), "You use all four piles, but add them up")
}

test "the useless and stingy bells have their cards in four piles, under their counts" {
  set_time_limit(120s)
  tab = open_tab(link_to(4812, [55, -10, 0, 30, 80, -45]))
  for (title, nth, counts) in [
    ("Generous, but useless", 1, [24, 6, 8, 2]),
    ("Stingy, but it works", 2, [5, 5, 3, 27]),
  ] {
    exhibit = ".pair > :nth-child({nth})"
    expect tab.texts(css("{exhibit} h3")) == [title]
    expect tab.is_visible(css("{exhibit} .notes"))
    expect tab.texts(css("{exhibit} dt")) == ["You said", "True effect"]
    expect tab.count(css("{exhibit} .same")) == if nth == 1 { 1 } else { 0 }
    expect tab.texts(css("{exhibit} .pile-label tspan")).map(number) == counts

    drawn = cards(tab, exhibit)
    expect Episode.all.map(pile => drawn.count(card => card.0 == pile.name)) == counts
    expect are_in_piles(drawn)
  }
}

test "the useless bell is found when it came second" {
  tab = open_tab(link_to(1, [15, 70, 0, 0, 0, 0]))
  expect tab.texts(css(".faith .you dd")) == ["+70", "+15"]
  expect tab.texts(css(".faith .truth dd"))[0] == "0"
  expect tab.texts(css(".faith .lead"))[0].starts_with("Mabel's bell")
  expect tab.texts(css(".record .purpose"))[1] == "as the generous, useless bell"
}

test "someone who only counts empty dishes is warned that their answers pass for an Optimist's" {
  // These rats have 8, 32, 28, 35, 25 and 11 empty dishes, and each takes 5 points off 100.
  tab = open_tab(link_to(4812, [60, -60, -40, -75, -25, 45]))
  expect tab.texts(css("h1")) == ["You judge like an Optimist."]
  expect tab.has_text(
    css(".diagnosis"),
    "Counting only the empty dishes gives the very same answers",
  )
}

// Most of these players have none of the seven habits. Each goes by the total of two piles, or by
// one pile's share of the two.
test "whichever two piles someone goes by, the report is right about them or warns that it may not be" {
  set_time_limit(120s)
  (one, other) = (each(Episode.all), each(Episode.all))
  (is_share, sign) = each((true, 1), (false, 1), (false, -1))
  if one == other { return }

  link = link_by(4812, piles => {
    total = piles.count(one) + piles.count(other)
    if is_share { 100 * piles.count(one) / total } else { sign * (5 * total - 100) }
  })

  tab = open_tab(link)
  is_warned = tab.has_text(css(".diagnosis"), "may have gone by other piles")
  for index, told in tab.texts(css(".pull")) {
    is_heeded = Episode.all[index] == one or Episode.all[index] == other
    expect told == "Can't tell" or (told != "Ignored") == is_heeded or is_warned
  }
}

test "a way of judging that's known to pass for a habit is named in that habit's report" {
  (link, habit, warning) = each(
    (
      link_by(7, it => 100 - 5 * (it.bell_nothing + it.silence_nothing)),
      "Optimist",
      "empty dishes",
    ),
    (link_by(7, it => 5 * (it.bell_treat + it.silence_nothing) - 100), "Scorekeeper", "that agree"),
  )
  tab = open_tab(link)
  expect tab.texts(css(".fits h3")) == [habit]
  expect tab.has_text(css(".doubt"), warning)
}
