// Which page each address opens, even once a mail program or a chat has rewritten it.
import test_tabs { css, open_tab }
import ./classroom/teacher { all_figures }
import ./rules/pupils { code_a }

with test_tabs

table Link | query: Str                  | heading: Str                   | refusal: Str {
  report   | "report={code_a}"           | "You judge like a Forecaster." | "That link doesn't hold a report."
  class    | "roll#1={code_a}~~3a74ee73" | "A shared class"               | "That link doesn't hold a class."
}

type Escapes = Int where 0 <= it <= 2

// This is how many times each kind of character is escaped.
data Rewriting { hash: Escapes, equals: Escapes, others: Escapes, is_lower_case: Bool }

fn Rewriting.apply(self, query: Str) -> Text {
  var rewritten = ""
  for byte in query.bytes {
    times = match byte {
      '#' => @hash
      '=' => @equals
      '.' | '_' | '~' => @others
      else => 0
    }

    code = if @is_lower_case { Int(byte).hex(2) } else { Int(byte).hex(2).upper_ascii() }
    rewritten += if times == 0 { "{Char(byte)}" } else { "%{"25".repeat(times - 1)}{code}" }
  }

  rewritten
}

fn heading_at(address: Str) -> Text { open_tab(address).texts(css("h1")).join(" ") }

test "however a link is escaped or tagged, it opens what it held, or says that it doesn't" (
  link: Link,
  rewriting: Rewriting,
  is_tagged: Bool,
) {
  set_time_limit(120s)
  query = rewriting.apply(link.query)
  tab = open_tab(if is_tagged { "/?from=mail&{query}" } else { "/?{query}" })
  if tab.is_visible(link.refusal) {
    expect query != link.query and all_figures(tab).is_empty() and tab.count(css(".report")) == 0
  } else {
    expect tab.texts(css("h1")) == [link.heading]
  }
}

test "an address of several kinds, or of half of one, has one page's heading and header" {
  (address, heading, buttons) = each<(Text, Str, List<Text>)>(
    ("/?report", Link.report.refusal, []),
    ("/?report=&class", Link.report.refusal, []),
    ("/?roll&report=7#1={code_a}~~3a74ee73", Link.report.refusal, []),
    ("/?report%3D{code_a}&roll", Link.class.refusal, []),
    ("/?class&report%3D{code_a}", "See the whole class", ["Back to the game"]),
    ("/?class#1={code_a}~~3a74ee73", "See the whole class", ["Back to the game"]),
    ("/#1={code_a}~~3a74ee73", "Cause, or coincidence?", ["Sound", "Start over"]),
  )
  tab = open_tab(address)
  expect tab.texts(css("h1")) == [heading]
  expect tab.count(css(".masthead a, .masthead button")) == buttons.size
  expect buttons.all(button => tab.is_visible(button))
}

test "a class's link gives way to a report, and to the tab's own class" {
  expect heading_at("/?roll&report={code_a}#1={code_a}~~3a74ee73") == Link.report.heading
  expect heading_at("/?roll&class#1={code_a}~~3a74ee73") == "See the whole class"
}

test "a whole link, or the class page, still opens beside a mangled link" {
  mangled = each("roll%231={code_a}~~3a74ee73", "report%3D{code_a}")
  expect heading_at("/?{mangled}&class") == "See the whole class"
  for link in Link.all {
    expect heading_at("/?{mangled}&{link.query}") == link.heading
  }
}

test "an address that only looks a little like a link opens the game" {
  address = each("/?rollout=1", "/?reporter", "/?from=roll%231", "/?enroll%231", "/#?roll%231")
  expect heading_at(address) == "Cause, or coincidence?"
}

test "a report's link whose = has been escaped is refused" {
  tab = open_tab("/?report%3D{code_a}")
  expect tab.texts(css("h1")) == [Link.report.refusal] and not tab.is_visible("Start over")
}
