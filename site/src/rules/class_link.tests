import ./casting { Seed }
import ./link
import ./piles { Effect }
import ./playing { play }
import ./pupils { a, b, eight_lines, g, roll_of, seven_desks, six_desks }

type Line = blank(u8) | no_link | two_links | cut_short | again | played(Seed, [Effect; 6])
type Lines = List<Line> where it.size <= 8

fn list_of(lines: [Line]) -> Text {
  lines
    .map(line => match line {
      :blank(count) => "\n".repeat(count)
      :no_link => "absent ~1=none/"
      :two_links => "{a} {b}"
      :cut_short => "{b.first_bytes(b.size - 1)}"
      :again => "{g}&from=mail"
      :played(seed, ratings) => "/?report={link.code_for(play(seed, ratings))}"
    })
    .join("\n")
}

test "a link gives back the very class that it was made from, if anyone was counted" (
  lines: Lines,
) {
  made = roll_of(list_of(lines))
  expect open(code_for(made)) == if made.pupils.is_empty() { none } else { some(made) }
}

test "names make no difference to a link, even when they're repeated" {
  nameless = roll_of(seven_desks.lines().map(line => "{line[7..]}").join("\n"))
  named = roll_of(seven_desks)
  expect named.pupils[6].is_name_repeated and nameless.pupils[6].name == "Line 7"
  expect code_for(named) == code_for(nameless) and open(code_for(named)) == nameless
}

test "a link that has lost its start, its end or a piece of its middle is refused" {
  code = code_for(roll_of(eight_lines))
  for at in 0..code.size {
    expect open(code[..at]) is none and open(code[at + 1..]) is none
  }

  ends = List.filled_by(code.size, at => at).filter(at => code[at] is '/' | '~')
  for index, from in ends {
    for to in ends[index + 1..] { expect open("{code[..from]}{code[to..]}") is none }
  }
}

test "a link with one character lost, added, changed or swapped is refused" {
  set_time_limit(120s)
  code = code_for(roll_of("{a}\n\n{a}\nabsent"))
  for at in 0..code.size {
    (before, after) = (code[..at], code[at + 1..])
    var typos: List<Text> = ["{before}{after}"]
    for typed in "0125aF+-_./=~ é".chars {
      typos += ["{before}{typed}{after}", "{before}{typed}{code[at..]}", "{code}{typed}"]
    }

    if after.size > 0 {
      typos.push("{before}{after[..1]}{code[at..at + 1]}{after[1..]}")
    }

    for typo in typos { expect typo == code or open(typo) is none }
  }
}

test "a link is refused if the version that made it found something else in a report" {
  var made = roll_of(six_desks)
  edit report = made.pupils[3].report
  match each(0..4) {
    0 => report.habits = [:scorekeeper]
    1 => report.pulls[3] = none
    2 => report.useless = 5
    else => report.stingy = 20
  }

  expect open(code_for(made)) is none
}

test "a link that was made by hand is refused if no list could have given it" {
  var made = roll_of(eight_lines)
  match each(0..7) {
    0 => made.pupils[1].report = made.pupils[0].report
    1 => made.pupils[2].line = 3
    2 => made.pupils[2].line = 5
    3 => made.left_out[2].line = 5
    4 => made.pupils[2].line = 0
    5 => made.left_out[0].reason = :same_report(2)
    else => made.left_out[0].reason = :same_report(8)
  }

  expect open(code_for(made)) is none
}

// If this fails, class links that have been sent are refused.
test "a link that has been sent still opens" {
  code = [
    "1=0e784e34.4812_80_50_50_90_40_10/3=dee5df3a.206_50_10_15_0_20_20",
    "/8=d7a6ec18.31_40_0_10_-10_-50_-20~4=1/5=none/6=many/7=bad~0a4d078b",
  ].join("")
  expect code_for(roll_of(eight_lines)) == code and open(code) == roll_of(eight_lines)
}
