import test_tabs { BoundingBox, BrowserTab, css }
import ../player { link_to }
import ../rules/pupils { nine_untidy_lines, seven_desks, six_desks }
import ./teacher { attendance, column, open_class, paste_list }

with test_tabs

fn medians(tab: BrowserTab) -> List<Text> { tab.texts(css(".median b")) }

// Reads each dot's rating from where it's drawn, between the ends of its bell's scale.
fn dotted(tab: BrowserTab, bell: Str) -> List<Int> {
  ticks = tab.bounding_boxes(css("{bell} .tick")).map(middle)
  (low, high) = (ticks[0], ticks[ticks.size - 1])
  tab.bounding_boxes(css("{bell} .dot")).map(dot => {
    (200.0 * (middle(dot) - low) / (high - low) - 100.0).round().to_int_clamped(-999, 999)
  })
}

fn middle(shape: BoundingBox) -> F64 { shape.x + shape.width / 2.0 }

fn expect_every_dot_in_sight(tab: BrowserTab, bell: Str, count: Int) {
  (scale, drawn) = (tab.bounding_box(css("{bell} .scale")), tab.bounding_boxes(css("{bell} .dot")))
  expect drawn.size == count
  for index, dot in drawn {
    expect dot.width >= 5.0 and dot.height >= 5.0
    expect not drawn[..index].any(other => other.overlaps(dot))
    expect scale.x <= dot.x and dot.x + dot.width <= scale.x + scale.width
    expect scale.y <= dot.y and dot.y + dot.height <= scale.y + scale.height
  }
}

test "the counts of each trust and the medians are those of the counted reports" {
  tab = open_class(six_desks)
  expect tab.texts(css(".trust-counts li")) == [
    "2 trusted it more than the bell that worked",
    "1 gave it some faith",
    "2 weren't fooled",
    "1 blamed it",
  ]
  expect tab.texts(css(".useless header")) == ["Generous, but useless Median +17.5"]
  expect tab.texts(css(".stingy header")) == ["Stingy, but it works Median +42.5"]

  paste_list(tab, seven_desks)
  expect medians(tab) == ["+25", "+40"]

  paste_list(tab, nine_untidy_lines)
  expect medians(tab) == ["+50", "+40"]
  expect tab.texts(css(".trust-counts li"))[1..]
    == ["0 gave it some faith", "1 wasn't fooled", "0 blamed it"]
  expect tab.name_of(css(".useless .scale"))
    == "1 said 0, 1 said +50 and 1 said +80. The true effect is 0."
}

test "each rating has a dot at its place on the scale, and equal ones can both be seen" {
  tab = open_class(six_desks)
  tab.resize(each(1280, 360), 800)
  expect tab.texts(css(".stingy .tick")) == ["−100", "−50", "0", "+50", "+100"]
  expect dotted(tab, ".useless") == [-30, 0, 10, 25, 50, 80]
  expect dotted(tab, ".stingy") == [10, 25, 40, 45, 50, 70]

  zero = middle(tab.bounding_box(css(".useless .tick", text: "0")))
  expect (middle(tab.bounding_box(css(".true-effect"))) - zero).abs() < 1.0
  expect tab.count(css(".useless .true-effect")) == 1

  paste_list(tab, seven_desks)
  expect dotted(tab, ".stingy") == [10, 10, 25, 40, 45, 50, 70]
  expect_every_dot_in_sight(tab, ".stingy", 7)
}

test "a rating between the slider's stops has its dot at the nearest, and is exact elsewhere" {
  tab = open_class("/?report=75c5c4b2.4812_12_13_0_0_0_0")
  expect column(tab, 4) == ["+12"] and column(tab, 5) == ["+13"] and medians(tab) == ["+12", "+13"]
  expect dotted(tab, ".useless") == [10] and dotted(tab, ".stingy") == [15]
  expect tab.texts(css(".trust-counts li"))[1..3] == ["1 gave it some faith", "0 weren't fooled"]
}

test "200 equal ratings can all be seen, on a projector, a tablet and a phone" {
  set_time_limit(120s)
  lines = List.filled_by(200, pupil => {
    "Pupil {pupil} {link_to(2 * pupil, [50, 5 * (pupil % 41) - 100, 0, 10, 20, 30])}"
  })

  tab = open_class(lines.join("\n"))
  expect attendance(tab) == "200 lines counted, 0 not counted." and medians(tab)[0] == "+50"
  expect tab.count(css(".pupils tbody tr")) == 200
  expect dotted(tab, ".useless").all(rating => 48 <= rating <= 52)
  expect tab.bounding_box(css(".dot-chart")).height < 800.0

  for width in [1280, 768, 360] {
    tab.resize(width, 800)
    expect_every_dot_in_sight(tab, ".useless", 200)
    expect_every_dot_in_sight(tab, ".stingy", 200)
    expect not tab.overflows_horizontally(css("html"))
  }

  heap = tab.bounding_box(css(".useless .heap:has(.dot)"))
  tick = tab.bounding_box(css(".useless .tick", text: "+50"))
  expect heap.y < tick.y and tick.y + tick.height < heap.y + heap.height
}
