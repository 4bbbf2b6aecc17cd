import ./pupils { a, b, c, g, nine_untidy_lines, reasons_in, roll_of, seven_desks }

expect roll_of("") == Roll {} and roll_of(" \n\t\n") == Roll {}
expect reasons_in(",\n:") == [:no_link, :no_link]

test "each line of an untidy list is counted, skipped or left out for its own reason" {
  roll = roll_of(nine_untidy_lines)
  expect roll.pupils.map(pupil => (pupil.line, pupil.name, pupil.is_name_repeated))
    == [(1, "Desk A", false), (3, "Line 3", false), (9, "Desk C", false)]
  expect roll.left_out.map(left => (left.line, left.reason)) == [
    (4, :same_report(1)),
    (5, :no_link),
    (6, :several_links),
    (7, :does_not_open),
    (8, :does_not_open),
  ]
}

test "only reports under exactly the same name are marked" {
  marked = roll_of(seven_desks).pupils.filter(pupil => pupil.is_name_repeated)
  expect marked.map(pupil => pupil.line) == [1, 7]
  expect not roll_of("Ada {a}\nada {g}\nAda {a}\n{b}\n{c}").pupils.any(it => it.is_name_repeated)
}

test "a report counts once, however its link is written" {
  again = each(
    a.replace("http://bell.example/", ""),
    a.replace("?", "?class&from=mail&"),
    a.replace("_", "%5F"),
    "{a}#top",
    "{a}&report=other",
    "<{a}#>",
  )
  expect reasons_in("{a}\n{again}") == [:same_report(1)]
}

type Kind = blank | no_link | two_links | cut_short | whole
type Link = first | second | third
type Name = ann | bo | nobody
type Lines = List<(Kind, Name, Link)> where it.size <= 12

test "any list is read as the rules say, whatever was read before it" (lists: [Lines; 2]) {
  var shelf = Shelf()
  for lines in lists {
    var text = "", pupils = List<(Int, Text, Link)>(), left_out = List<(Int, Reason)>()
    for index, (kind, name, chosen) in lines {
      (line, link, given) = (index + 1, [a, b, g][Int(chosen)], ["Ann", "Bo, B", ""][Int(name)])
      text += match kind {
        :blank => " \t\n"
        :no_link => "{given} absent\n"
        :two_links => "{given} {link} {c}\n"
        :cut_short => "{given} {link.first_bytes(link.size - 1)}\n"
        :whole => "{given},{link}&line={line} ok\n"
      }

      match kind {
        :blank => {}
        :no_link => left_out.push((line, :no_link))
        :two_links => left_out.push((line, :several_links))
        :cut_short => left_out.push((line, :does_not_open))
        :whole => if pupils.first_where(it => it.2 == chosen) is some(first) {
          left_out.push((line, :same_report(first.0)))
        } else {
          pupils.push((line, if name == :nobody { "Line {line}" } else { given }, chosen))
        }
      }
    }

    roll = read_list(text, edit shelf)
    expect roll.left_out.map(left => (left.line, left.reason)) == left_out
    expect roll.pupils.map(it => (it.line, it.name)) == pupils.map(it => (it.0, it.1))
    for index, pupil in roll.pupils {
      expect [a, b, g][Int(pupils[index].2)].ends_with("={pupil.report.code}")
      expect pupil.is_name_repeated == (pupils.count(it => it.1 == pupil.name) > 1)
    }
  }
}
