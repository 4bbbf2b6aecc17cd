// Packs a class into a link, without its names, and reads it back.
import crc
import ./habits { Habit, Pull }
import ./roll { LeftOut, Pupil, Reason, Roll, by_line }
import ./summary { Summary, summarize }
import ./trust { Trust }

part proofs/class_link

// The code has the counted lines, the other lines and a checksum, as in
// "1=0e784e34.4812_80_50_50_90_40_10~3=1/4=none~c4eea899".
pub fn code_for(roll: Roll) -> Text {
  "{write_pupils(roll.pupils)}~{write_others(roll.left_out)}~{checksum(roll)}"
}

// Refuses a code unless it gives the lines and the findings that it was made from.
pub fn open(code: Str) -> Roll? {
  // A class only shows for the very code that the page would hand to its teacher.
  claim if result is some(shown) { code_for(shown) == code }

  // Even in a link that was made by hand, someone is counted, and no line or report is there twice.
  claim if result is some(shown) { not shown.pupils.is_empty() and shown.is_consistent() }

  (counted, some(rest)) = code.cut('~') else return none
  roll = Roll { pupils: read_pupils(counted), left_out: read_others(rest.cut('~').0) }

  // If an entry couldn't be read, the rest have another code.
  if code_for(roll) == code and could_be_a_class(roll) { roll } else { none }
}

spec fn is_same_but_for_name(one: Pupil, other: Pupil) -> Bool {
  one.line == other.line and one.report == other.report
}

spec fn is_same_but_for_names(one: Roll, other: Roll) -> Bool {
  one.left_out == other.left_out
    and one.pupils.size == other.pupils.size
    and every index, pupil in other.pupils { is_same_but_for_name(one.pupils[index], pupil) }
}

// No link that the page hands out is refused, and it has the same lines, reports and reasons.
pub proof fn reads_back(made: Roll, code: Str) {
  require made.is_consistent() and not made.pupils.is_empty()
  require code_for(made) returns _ and code_for(made) == code
  require open(code) returns _

  claim open(code) is some(shown) and is_same_but_for_names(shown, made)

  code_has_three_parts(made)
  pupils_read_back(made.pupils, code.cut('~').0)
  others_read_back(made.left_out)
  again = Roll {
    pupils: read_pupils(code.cut('~').0),
    left_out: read_others((code.cut('~').1 else "").cut('~').0),
  }

  holds_no_names(again, made)
  names_dont_affect_consistency(made, again)
}

// This doesn't rest on the checksum's luck.
pub proof fn never_opens_when_cut_short(made: Roll, cut: Str) {
  require made.is_consistent() and code_for(made).starts_with(cut) and cut != code_for(made)

  claim open(cut) is none

  code_has_three_parts(made)
  if open(cut) is some(shown) { code_has_three_parts(shown) }
}

// A link says nothing of anyone's name, not even that it's repeated.
pub proof fn holds_no_names(one: Roll, other: Roll) {
  require is_same_but_for_names(one, other)

  claim code_for(one) == code_for(other)
}

fn write_pupils(pupils: [Pupil]) -> Text { pupils.map(write_pupil).join("/") }
fn write_others(left_out: [LeftOut]) -> Text { left_out.map(write_left_out).join("/") }

fn read_pupils(text: Str) -> List<Pupil> { text.split('/').list().filter_map(read_pupil) }
fn read_others(text: Str) -> List<LeftOut> { text.split('/').list().filter_map(read_left_out) }

fn write_pupil(pupil: Pupil) -> Text { "{pupil.line}={pupil.report.code}" }

fn read_pupil(entry: Str) -> Pupil? {
  claim if result is some(pupil) { summarize(pupil.report.code) == pupil.report }

  (number, some(code)) = entry.cut('=') else return none
  line = try number.to_int()
  Pupil { line, name: by_line(line), report: try summarize(code) }
}

fn write_left_out(left: LeftOut) -> Text {
  match left.reason {
    :no_link => "{left.line}=none"
    :several_links => "{left.line}=many"
    :does_not_open => "{left.line}=bad"
    :same_report(first) => "{left.line}={first}"
  }
}

fn read_left_out(entry: Str) -> LeftOut? {
  (number, some(word)) = entry.cut('=') else return none
  reason: Reason = match word {
    "none" => :no_link
    "many" => :several_links
    "bad" => :does_not_open
    else => :same_report(try word.to_int())
  }

  LeftOut { line: try number.to_int(), reason }
}

// A report's own checksum only covers its rats, and a later version may judge the same answers
// differently. So the class's checksum also covers all that its figures are counted from.
fn checksum(roll: Roll) -> Text {
  findings = roll.pupils.map(pupil => write_findings(pupil.report)).join("/")
  crc.crc32(0, "{write_pupils(roll.pupils)}~{write_others(roll.left_out)}~{findings}").hex(8)
}

fn write_findings(report: Summary) -> Text {
  trust = Trust.from_ratings(report.useless, report.stingy)
  habits = report.habits.map(habit => "{habit_word(habit)}").join(" ")
  pulls = report.pulls.map(pull => "{pull_word(pull)}").join(" ")
  "{report.useless} {report.stingy} {trust_word(trust)} {habits} {pulls}"
}

// Don't change the words in these three tables, even if their cases are renamed. They're in the
// checksums of the links that have been sent, which would then be refused.
table trust_word(trust: Trust) -> Str {
  :more_than_stingy => "more_than_working"
  :some_faith       => "some_faith"
  :not_fooled       => "not_fooled"
  :blamed           => "blamed"
}

table habit_word(habit: Habit) -> Str {
  :collector    => "collector"
  :bell_watcher => "bell_watcher"
  :forecaster   => "forecaster"
  :treat_tracer => "treat_tracer"
  :optimist     => "optimist"
  :scorekeeper  => "scorekeeper"
  :experimenter => "experimenter"
}

table pull_word(found: Pull?) -> Str {
  some(:raises)  => "raises"
  some(:lowers)  => "lowers"
  some(:ignored) => "ignored"
  none           => "unknown"
}

// Anyone can work out a checksum, so a link that was made by hand is held to a list's rules.
fn could_be_a_class(roll: Roll) -> Bool {
  proved require every pupil in roll.pupils { summarize(pupil.report.code) == pupil.report }
  claim result == (not roll.pupils.is_empty() and roll.is_consistent())

  lines = roll.pupils.map(pupil => pupil.line) + roll.left_out.map(left => left.line)
  prove every line: Int { roll.mentions(line) == lines.count_of(line) }
  proof distinct_lines_come_once(lines)
  not roll.pupils.is_empty()
    and lines.all(line => line >= 1)
    and Set.of(lines).size == lines.size
    and Set.of(roll.pupils.map(pupil => pupil.report.code)).size == roll.pupils.size
    and roll.left_out.all(left => match left.reason {
      :same_report(first) => first < left.line and roll.pupils.any(pupil => pupil.line == first)
      else => true
    })
}
