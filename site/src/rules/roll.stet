// Reads a teacher's list, a pupil to a line, into those who count and the lines that don't.
import unicode
import url
import ./summary { Shelf, Summary, summarize }

const after_link = ascii_set(`.!">)`)

// A browser drops these from the end of an address.
const control_characters = ascii_set_where(c => c < ' ')

pub data Pupil { key line: Int, name: Text, report: Summary, is_name_repeated: Bool = false }

pub type Reason = no_link | several_links | does_not_open | same_report(line: Int)
pub data LeftOut { key line: Int, reason: Reason }

pub data Roll { pupils: List<Pupil> = [], left_out: List<LeftOut> = [] }

pub fn read_list(text: Str, edit shelf: Shelf) -> Roll {
  spec lines = text.lines()

  // No line is lost or taken twice.
  claim every line: Int {
    result.mentions(line)
      == if 1 <= line <= lines.size and not lines[line - 1].is_blank() { 1 } else { 0 }
  }

  // Each pupil has their own line's report, and no report is counted twice.
  claim every pupil in result.pupils { has_report(lines, pupil) }
  claim result.pupils.all_distinct(pupil => pupil.report.code)

  // Nobody is left out without a true reason.
  claim every left in result.left_out { is_fair(lines, left, result.pupils) }

  // A class's link relies on this.
  claim result.is_consistent()

  var roll = Roll {}
  for index, written in text.lines() {
    invariant every line: Int {
      roll.mentions(line)
        == if 1 <= line <= index and not lines[line - 1].is_blank() { 1 } else { 0 }
    }

    invariant every pupil in roll.pupils { pupil.line <= index and has_report(lines, pupil) }
    invariant every left in roll.left_out { is_fair(lines, left, roll.pupils) }

    if not written.is_blank() { roll.add(index + 1, written, edit shelf) }
  }

  Roll { ..roll, pupils: mark_repeats(roll.pupils) }
}

// What's true of every list's roll, and can be told without the list.
pub spec fn Roll.is_consistent(self) -> Bool {
  (every line: Int {
    @mentions(line) <= if line >= 1 { 1 } else { 0 }
  })
    and (every pupil in @pupils { summarize(pupil.report.code) == pupil.report })
    and @pupils.all_distinct(pupil => pupil.report.code)
    and every left in @left_out {
      if left.reason is :same_report(first) {
        first < left.line and any pupil in @pupils { pupil.line == first }
      }
    }
}

pub spec fn Roll.mentions(self, line: Int) -> Int {
  @pupils.count(pupil => pupil.line == line) + @left_out.count(left => left.line == line)
}

spec fn report_on(written: Str) -> Summary? {
  if links_in(written).size == 1 { summarize(code_in(links_in(written)[0])) } else { none }
}

spec fn has_report(lines: [Str], pupil: Pupil) -> Bool {
  1 <= pupil.line <= lines.size and report_on(lines[pupil.line - 1]) == pupil.report
}

spec fn is_fair(lines: [Str], left: LeftOut, pupils: [Pupil]) -> Bool {
  if not (1 <= left.line <= lines.size) { return false }
  written = lines[left.line - 1]
  match left.reason {
    :no_link => links_in(written).size == 0
    :several_links => links_in(written).size > 1
    :does_not_open => links_in(written).size == 1 and report_on(written) is none
    :same_report(first) => first < left.line
      and any pupil in pupils { pupil.line == first and report_on(written) == pupil.report }
  }
}

// Calls everyone by their line, for the projector.
pub fn Roll.without_names(self) -> Roll {
  claim result.left_out == @left_out and result.pupils.size == @pupils.size
  claim every index, pupil in @pupils {
    result.pupils[index] == Pupil { ..pupil, name: "Line {pupil.line}" }
  }

  Roll { ..self, pupils: @pupils.map(pupil => Pupil { ..pupil, name: by_line(pupil.line) }) }
}

fn Roll.add(edit self, line: Int, written: Str, edit shelf: Shelf) {
  links = links_in(written)
  [link] = links else {
    @left_out.push(LeftOut {
      line,
      reason: if links.is_empty() { :no_link } else { :several_links },
    })

    return
  }

  report = shelf.open(code_in(link)) else {
    @left_out.push(LeftOut { line, reason: :does_not_open })
    return
  }

  if @pupils.first_where(pupil => pupil.report.code == report.code) is some(first) {
    @left_out.push(LeftOut { line, reason: :same_report(first.line) })
    return
  }

  name = name_in(written.cut_text(link).0)
  @pupils.push(Pupil { line, name: if name.is_empty() { by_line(line) } else { name }, report })
}

fn links_in(written: Str) -> List<Str> {
  unicode.split_where(written, is_separator).filter_map(link_in)
}

// Unicode doesn't count its two zero-width spaces as white space.
fn is_separator(c: Char) -> Bool { c.is_space() or c is ',' | ';' | '\u{200b}' | '\u{feff}' }

fn link_in(word: Str) -> Str? {
  (before, some(_)) = word.cut_text("report=") else return none
  start = ["http://", "https://"].filter_map(scheme => before.bytes.find_bytes(scheme)).min() else 0
  word[start..].trim_end_chars(after_link)
}

fn name_in(before_link: Str) -> Str {
  rest = unicode.split_prefix_where(before_link, is_around_name).1
  unicode.split_suffix_where(rest, c => is_around_name(c) or c is '<' | '(').0
}

fn is_around_name(c: Char) -> Bool { is_separator(c) or c is ':' | '"' }

// The code that this page would read from a link's query, or "" if there's none.
fn code_in(link: Str) -> Text {
  query = link.trim_end_chars(control_characters).cut('?').1 else return ""
  url.find_param(query.cut('#').0, "report") else ""
}

pub fn by_line(line: Int) -> Text { "Line {line}" }

fn mark_repeats(pupils: [Pupil]) -> List<Pupil> {
  pupils.map(pupil => {
    is_name_repeated = pupils.any(other => other.line != pupil.line and other.name == pupil.name)
    Pupil { ..pupil, is_name_repeated }
  })
}
