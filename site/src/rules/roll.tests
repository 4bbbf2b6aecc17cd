import ./pupils { a, b, c, code_a, g, nine_untidy_lines, roll_of, seven_desks }

fn names_in(text: Str) -> List<Text> { roll_of(text).pupils.map(pupil => pupil.name) }
fn reasons_in(text: Str) -> List<Reason> { roll_of(text).left_out.map(left => left.reason) }

expect roll_of("") == Roll {} and roll_of(" \n\t\n") == Roll {}
expect reasons_in(",\n:") == [:no_link, :no_link]

test "each line of an untidy list is counted, skipped or left out for its own reason" {
  roll = roll_of(nine_untidy_lines)
  expect roll.pupils.map(pupil => (pupil.line, pupil.name, pupil.is_name_repeated))
    == [(1, "Desk A", false), (3, "Line 3", false), (9, "Desk C", false)]
  expect roll.left_out.map(left => (left.line, left.reason)) == [
    (4, :same_report(1)),
    (5, :no_link),
    (6, :several_links),
    (7, :does_not_open),
    (8, :does_not_open),
  ]
}

test "a name loses its separators and colons at the ends, and keeps those inside" {
  expect names_in(" ,:\tLovelace,  Ada: 7b :, {a} said: hi") == ["Lovelace,  Ada: 7b"]
  expect names_in("\r\n:, {a}\r\nZoë? {b}\r\n") == ["Line 2", "Zoë?"]
}

test "a name keeps the brackets at its left end, and the other punctuation at its right" {
  expect names_in(`;"<(Ada)>.!":(<` + a) == ["<(Ada)>.!"]
}

test "a link starts at the first address before its report, or else with its word" {
  query = a.replace("http://bell.example/", "")
  expect names_in("Ada:https://one/http://two/{query}") == ["Ada"]
  expect names_in("Ada:http://one/https://two/{query}") == ["Ada"]
  expect names_in("Ada B:/{query}&back=http://two/") == ["Ada"]
  expect names_in("https://ada.example Who?{a}") == ["https://ada.example Who?"]
}

test "a link's end loses its punctuation, and then its control characters" {
  expect names_in("Ada {a}\u{1}.") == ["Ada"] and reasons_in("{a}.\u{1}") == [:does_not_open]
}

test "the same link twice on a line is more than one link" {
  expect reasons_in("{a},{a}\n{a} report=") == [:several_links, :several_links]
}

test "only reports under exactly the same name are marked" {
  marked = roll_of(seven_desks).pupils.filter(pupil => pupil.is_name_repeated)
  expect marked.map(pupil => pupil.line) == [1, 7]
  expect not roll_of("Ada {a}\nada {g}\nAda {a}\n{b}\n{c}").pupils.any(it => it.is_name_repeated)
}

test "a report counts once, however its link is written" {
  again = each(
    a.replace("http://bell.example/", ""),
    a.replace("?", "?class&from=mail&"),
    a.replace("_", "%5F"),
    "{a}#top",
    "{a}&report=other",
    "<{a}#>",
  )
  expect reasons_in("{a}\n{again}") == [:same_report(1)]
}

type Kind = blank | no_link | two_links | cut_short | whole
type Link = first | second | third
type Name = ann | bo | nobody
type Lines = List<(Kind, Name, Link)> where it.size <= 12

test "any list is read as the rules say, whatever was read before it" (lists: [Lines; 2]) {
  var shelf = Shelf()
  for lines in lists {
    var text = "", pupils = List<(Int, Text, Link)>(), left_out = List<(Int, Reason)>()
    for index, (kind, name, chosen) in lines {
      (line, link, given) = (index + 1, [a, b, g][Int(chosen)], ["Ann", "Bo, B", ""][Int(name)])
      text += match kind {
        :blank => " \t\n"
        :no_link => "{given} absent\n"
        :two_links => "{given} {link} {c}\n"
        :cut_short => "{given} {link.first_bytes(link.size - 1)}\n"
        :whole => "{given},{link}&line={line} ok\n"
      }

      match kind {
        :blank => {}
        :no_link => left_out.push((line, :no_link))
        :two_links => left_out.push((line, :several_links))
        :cut_short => left_out.push((line, :does_not_open))
        :whole => if pupils.first_where(it => it.2 == chosen) is some(first) {
          left_out.push((line, :same_report(first.0)))
        } else {
          pupils.push((line, if name == :nobody { "Line {line}" } else { given }, chosen))
        }
      }
    }

    roll = read_list(text, edit shelf)
    expect roll.left_out.map(left => (left.line, left.reason)) == left_out
    expect roll.pupils.map(it => (it.line, it.name)) == pupils.map(it => (it.0, it.1))
    for index, pupil in roll.pupils {
      expect [a, b, g][Int(pupils[index].2)].ends_with("={pupil.report.code}")
      expect pupil.is_name_repeated == (pupils.count(it => it.1 == pupil.name) > 1)
    }
  }
}

// These are the ways that mail, a spreadsheet or a person sets off a name and a link.
table Gap             | text: Str {
  space               | " "
  tab                 | "\t"
  comma               | ", "
  semicolon           | ";"
  colon               | ":"
  no_break            | "\u{a0}"
  narrow_no_break     | ":\u{202f}"
  ideographic         | "\u{3000}"
  zero_width          | "\u{200b}"
  zero_width_no_break | "\u{feff}"
}

table Wrapper | before: Str | after: Str {
  bare        | ""          | ""
  quotes      | "\""        | "\""
  angles      | "<"         | ">"
  parentheses | "("         | ")"
  all_three   | "(\"<"      | ">\")"
}

table Ending | text: Str {
  nothing    | ""
  full_stop  | "."
  dots       | "...!"
  remark     | ". Thanks!"
  cell       | ";7b"
  thin_space | "\u{2009}late"
}

table Written   | text: Str {
  plain         | "Desk A"
  with_comma    | "Lee, Ana; 7b"
  with_brackets | "(new) Zoë <3 (late)"
  with_quotes   | "Jo \"JJ\" K."
  with_question | "Who? 李\u{a0}明!"
}

data Dress { name: Written, is_name_quoted: Bool, gap: Gap, wrapper: Wrapper, ending: Ending }

fn Dress.around(self, link: Str) -> Text {
  quote = if @is_name_quoted { "\"" } else { "" }
  "{quote}{@name.text}{quote}{@gap.text}{@wrapper.before}{link}{@wrapper.after}{@ending.text}"
}

test "however a line is punctuated, it counts for its report, under its whole name" (
  dress: Dress,
  is_secure: Bool,
) {
  link = if is_secure { a.replace("http:", "https:") } else { a }
  expect roll_of(dress.around(link)).pupils.map(pupil => (pupil.name, pupil.report.code))
    == [("{dress.name.text}", "{code_a}")]
}

test "however a line is punctuated, a code that isn't whole never counts" (dress: Dress) {
  for size in "http://bell.example/?report=".size..a.size {
    expect reasons_in(dress.around(a.first_bytes(size))) == [:does_not_open]
  }

  for extra in ["0", "x", ".5", "?", ":", "'", "]"] {
    expect reasons_in(dress.around("{a}{extra}")) == [:does_not_open]
  }
}
