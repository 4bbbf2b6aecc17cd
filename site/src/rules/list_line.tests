import ./pupils { a, b, code_a, reasons_in, roll_of }

fn names_in(text: Str) -> List<Text> { roll_of(text).pupils.map(pupil => pupil.name) }

test "a name loses its separators and colons at the ends, and keeps those inside" {
  expect names_in(" ,:\tLovelace,  Ada: 7b :, {a} said: hi") == ["Lovelace,  Ada: 7b"]
  expect names_in("\r\n:, {a}\r\nZoë? {b}\r\n") == ["Line 2", "Zoë?"]
}

test "a name keeps the brackets at its left end, and the other punctuation at its right" {
  expect names_in(`;"<(Ada)>.!":(<` + a) == ["<(Ada)>.!"]
}

test "a link starts at the first address before its report, or else with its word" {
  query = a.replace("http://bell.example/", "")
  expect names_in("Ada:https://one/http://two/{query}") == ["Ada"]
  expect names_in("Ada:http://one/https://two/{query}") == ["Ada"]
  expect names_in("Ada B:/{query}&back=http://two/") == ["Ada"]
  expect names_in("https://ada.example Who?{a}") == ["https://ada.example Who?"]
}

test "a link's end loses its punctuation, and then its control characters" {
  expect names_in("Ada {a}\u{1}.") == ["Ada"] and reasons_in("{a}.\u{1}") == [:does_not_open]
}

test "the same link twice on a line is more than one link" {
  expect reasons_in("{a},{a}\n{a} report=") == [:several_links, :several_links]
}

// These are the ways that mail, a spreadsheet or a person sets off a name and a link.
table Gap             | text: Str {
  space               | " "
  tab                 | "\t"
  comma               | ", "
  semicolon           | ";"
  colon               | ":"
  no_break            | "\u{a0}"
  narrow_no_break     | ":\u{202f}"
  ideographic         | "\u{3000}"
  zero_width          | "\u{200b}"
  zero_width_no_break | "\u{feff}"
}

table Wrapper | before: Str | after: Str {
  bare        | ""          | ""
  quotes      | "\""        | "\""
  angles      | "<"         | ">"
  parentheses | "("         | ")"
  all_three   | "(\"<"      | ">\")"
}

table Ending | text: Str {
  nothing    | ""
  full_stop  | "."
  dots       | "...!"
  remark     | ". Thanks!"
  cell       | ";7b"
  thin_space | "\u{2009}late"
}

table Written   | text: Str {
  plain         | "Desk A"
  with_comma    | "Lee, Ana; 7b"
  with_brackets | "(new) Zoë <3 (late)"
  with_quotes   | "Jo \"JJ\" K."
  with_question | "Who? 李\u{a0}明!"
}

data Dress { name: Written, is_name_quoted: Bool, gap: Gap, wrapper: Wrapper, ending: Ending }

fn Dress.around(self, link: Str) -> Text {
  quote = if @is_name_quoted { "\"" } else { "" }
  "{quote}{@name.text}{quote}{@gap.text}{@wrapper.before}{link}{@wrapper.after}{@ending.text}"
}

test "however a line is punctuated, it counts for its report, under its whole name" (
  dress: Dress,
  is_secure: Bool,
) {
  link = if is_secure { a.replace("http:", "https:") } else { a }
  expect roll_of(dress.around(link)).pupils.map(pupil => (pupil.name, pupil.report.code))
    == [("{dress.name.text}", "{code_a}")]
}

test "however a line is punctuated, a code that isn't whole never counts" (dress: Dress) {
  for size in "http://bell.example/?report=".size..a.size {
    expect reasons_in(dress.around(a.first_bytes(size))) == [:does_not_open]
  }

  for extra in ["0", "x", ".5", "?", ":", "'", "]"] {
    expect reasons_in(dress.around("{a}{extra}")) == [:does_not_open]
  }
}
