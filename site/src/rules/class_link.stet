// Packs a class into a link, without its names, and reads it back.
import crc
import ./roll { LeftOut, Pupil, Reason, Roll, by_line }
import ./summary { Summary, summarize }
import ./trust { Trust }

// The code has the counted lines, the other lines and a checksum, as in
// "1=0e784e34.4812_80_50_50_90_40_10~3=1/4=none~c4eea899".
pub fn code_for(roll: Roll) -> Text {
  counted = roll.pupils.map(write_pupil).join("/")
  left_out = roll.left_out.map(write_left_out).join("/")
  findings = roll.pupils.map(pupil => write_findings(pupil.report)).join("/")
  "{counted}~{left_out}~{crc.crc32(0, "{counted}~{left_out}~{findings}").hex(8)}"
}

// Refuses a code unless it gives the lines and the findings that it was made from.
pub fn open(code: Str) -> Roll? {
  (counted, some(rest)) = code.cut('~') else return none
  roll = Roll {
    pupils: counted.split('/').list().filter_map(read_pupil),
    left_out: rest.cut('~').0.split('/').list().filter_map(read_left_out),
  }

  // If an entry couldn't be read, the rest have another code.
  if code_for(roll) == code and could_be_a_class(roll) { roll } else { none }
}

fn write_pupil(pupil: Pupil) -> Text { "{pupil.line}={pupil.report.code}" }

fn read_pupil(entry: Str) -> Pupil? {
  (number, some(code)) = entry.cut('=') else return none
  line = try number.to_int()
  Pupil { line, name: by_line(line), report: try summarize(code) }
}

fn write_left_out(left: LeftOut) -> Text {
  match left.reason {
    :no_link => "{left.line}=none"
    :several_links => "{left.line}=many"
    :does_not_open => "{left.line}=bad"
    :same_report(first) => "{left.line}={first}"
  }
}

fn read_left_out(entry: Str) -> LeftOut? {
  (number, some(word)) = entry.cut('=') else return none
  reason: Reason = match word {
    "none" => :no_link
    "many" => :several_links
    "bad" => :does_not_open
    else => :same_report(try word.to_int())
  }

  LeftOut { line: try number.to_int(), reason }
}

// A report's own checksum only covers its rats, and a later version may judge the same answers
// differently. So the class's checksum also covers all that its figures are counted from.
fn write_findings(report: Summary) -> Text {
  trust = Trust.from_ratings(report.useless, report.stingy)
  habits = report.habits.map(habit => "{habit.name}").join(" ")
  pulls = report.pulls.map(pull => "{pull?.name else "unknown"}").join(" ")
  "{report.useless} {report.stingy} {trust.name} {habits} {pulls}"
}

// Anyone can work out a checksum, so a link that was made by hand is held to a list's rules.
fn could_be_a_class(roll: Roll) -> Bool {
  lines = roll.pupils.map(pupil => pupil.line) + roll.left_out.map(left => left.line)
  not roll.pupils.is_empty()
    and lines.all(line => line >= 1)
    and Set.of(lines).size == lines.size
    and Set.of(roll.pupils.map(pupil => pupil.report.code)).size == roll.pupils.size
    and roll.left_out.all(left => match left.reason {
      :same_report(first) => first < left.line and roll.pupils.any(pupil => pupil.line == first)
      else => true
    })
}
