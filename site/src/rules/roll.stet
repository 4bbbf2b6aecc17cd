// Counts a teacher's list into its pupils and the lines that are left out. How one line is read is
// in list_line.stet.
import ./list_line { links_in }
import ./summary { Shelf, Summary, summarize }

pub data Pupil { key line: Int, name: Text, report: Summary, is_name_repeated: Bool = false }

pub type Reason = no_link | several_links | does_not_open | same_report(line: Int)
pub data LeftOut { key line: Int, reason: Reason }

pub data Roll { pupils: List<Pupil> = [], left_out: List<LeftOut> = [] }

pub fn read_list(text: Str, edit shelf: Shelf) -> Roll {
  spec lines = text.lines()

  // No line is lost or taken twice.
  claim every line: Int {
    result.mentions(line)
      == if 1 <= line <= lines.size and not lines[line - 1].is_blank() { 1 } else { 0 }
  }

  // Each pupil has their own line's report, and no report is counted twice.
  claim every pupil in result.pupils { has_report(lines, pupil) }
  claim result.pupils.all_distinct(pupil => pupil.report.code)

  // Nobody is left out without a true reason.
  claim every left in result.left_out { is_fair(lines, left, result.pupils) }

  // A class's link relies on this.
  claim result.is_consistent()

  var roll = Roll {}
  for index, written in text.lines() {
    invariant every line: Int {
      roll.mentions(line)
        == if 1 <= line <= index and not lines[line - 1].is_blank() { 1 } else { 0 }
    }

    invariant every pupil in roll.pupils { pupil.line <= index and has_report(lines, pupil) }
    invariant every left in roll.left_out { is_fair(lines, left, roll.pupils) }

    if not written.is_blank() { roll.add(index + 1, written, edit shelf) }
  }

  Roll { ..roll, pupils: mark_repeats(roll.pupils) }
}

// What's true of every list's roll, and can be told without the list.
pub spec fn Roll.is_consistent(self) -> Bool {
  (every line: Int {
    @mentions(line) <= if line >= 1 { 1 } else { 0 }
  })
    and (every pupil in @pupils { summarize(pupil.report.code) == pupil.report })
    and @pupils.all_distinct(pupil => pupil.report.code)
    and every left in @left_out {
      if left.reason is :same_report(first) {
        first < left.line and any pupil in @pupils { pupil.line == first }
      }
    }
}

pub spec fn Roll.mentions(self, line: Int) -> Int {
  @pupils.count(pupil => pupil.line == line) + @left_out.count(left => left.line == line)
}

spec fn report_on(written: Str) -> Summary? {
  if links_in(written).size == 1 { summarize(try links_in(written)[0].code()) } else { none }
}

spec fn has_report(lines: [Str], pupil: Pupil) -> Bool {
  1 <= pupil.line <= lines.size and report_on(lines[pupil.line - 1]) == pupil.report
}

spec fn is_fair(lines: [Str], left: LeftOut, pupils: [Pupil]) -> Bool {
  if not (1 <= left.line <= lines.size) { return false }
  written = lines[left.line - 1]
  match left.reason {
    :no_link => links_in(written).size == 0
    :several_links => links_in(written).size > 1
    :does_not_open => links_in(written).size == 1 and report_on(written) is none
    :same_report(first) => first < left.line
      and any pupil in pupils { pupil.line == first and report_on(written) == pupil.report }
  }
}

// Calls everyone by their line, for the projector.
pub fn Roll.without_names(self) -> Roll {
  claim result.left_out == @left_out and result.pupils.size == @pupils.size
  claim every index, pupil in @pupils {
    result.pupils[index] == Pupil { ..pupil, name: "Line {pupil.line}" }
  }

  Roll { ..self, pupils: @pupils.map(pupil => Pupil { ..pupil, name: by_line(pupil.line) }) }
}

fn Roll.add(edit self, line: Int, written: Str, edit shelf: Shelf) {
  links = links_in(written)
  [link] = links else {
    @left_out.push(LeftOut {
      line,
      reason: if links.is_empty() { :no_link } else { :several_links },
    })

    return
  }

  opened = if link.code() is some(code) { shelf.open(code) } else { none }
  report = opened else {
    @left_out.push(LeftOut { line, reason: :does_not_open })
    return
  }

  if @pupils.first_where(pupil => pupil.report.code == report.code) is some(first) {
    @left_out.push(LeftOut { line, reason: :same_report(first.line) })
    return
  }

  @pupils.push(Pupil { line, name: link.name() else by_line(line), report })
}

pub fn by_line(line: Int) -> Text { "Line {line}" }

fn mark_repeats(pupils: [Pupil]) -> List<Pupil> {
  pupils.map(pupil => {
    is_name_repeated = pupils.any(other => other.line != pupil.line and other.name == pupil.name)
    Pupil { ..pupil, is_name_repeated }
  })
}
