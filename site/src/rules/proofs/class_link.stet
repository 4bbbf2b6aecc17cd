// Why a class's link reads back, and why one that's cut short doesn't.
part of class_link

import ../link
import ../session { Session }

spec fn is_plain(text: [u8]) -> Bool { not text.has('/') and not text.has('~') }

proof fn join_splits(entries: [Text]) {
  require entries.size > 0 and every entry in entries { is_plain(entry) }

  claim entries.join("/").bytes.parts('/').size == entries.size
  claim every index, entry in entries { entries.join("/").bytes.parts('/')[index] == entry }

  if entries.size > 1 { join_splits(entries[..entries.size - 1]) }
}

proof fn report_code_is_plain(session: Session) { claim is_plain(link.code_for(session)) }

proof fn pupil_is_plain(pupil: Pupil) {
  require summarize(pupil.report.code) == pupil.report

  claim is_plain(write_pupil(pupil))

  if link.replay(pupil.report.code) is some(session) { report_code_is_plain(session) }
}

proof fn pupil_reads_back(pupil: Pupil, entry: Str) {
  require summarize(pupil.report.code) == pupil.report
  require write_pupil(pupil) returns _ and write_pupil(pupil) == entry
  require read_pupil(entry) returns _

  claim read_pupil(entry) is some(found) and is_same_but_for_name(found, pupil)
}

proof fn left_out_reads_back(left: LeftOut) {
  claim is_plain(write_left_out(left))
  claim read_left_out(write_left_out(left)) == left
}

proof fn all_are_read(entries: [Str], pupils: [Pupil]) {
  require entries.size == pupils.size
  require every index, pupil in pupils {
    read_pupil(entries[index]) is some(found) and is_same_but_for_name(found, pupil)
  }

  claim entries.filter_map(read_pupil).size == pupils.size
  claim every index, pupil in pupils {
    is_same_but_for_name(entries.filter_map(read_pupil)[index], pupil)
  }

  if entries.size > 0 {
    all_are_read(entries[..entries.size - 1], pupils[..pupils.size - 1])
  }
}

proof fn pupils_read_back(pupils: [Pupil], text: Str) {
  require not pupils.is_empty()
  require every pupil in pupils { summarize(pupil.report.code) == pupil.report }
  require write_pupils(pupils) returns _ and write_pupils(pupils) == text
  require read_pupils(text) returns _

  claim read_pupils(text).size == pupils.size
  claim every index, pupil in pupils { is_same_but_for_name(read_pupils(text)[index], pupil) }

  prove every pupil in pupils { is_plain(write_pupil(pupil)) } by { pupil_is_plain(pupil) }

  join_splits(pupils.map(write_pupil))
  entries = text.split('/').list()
  prove entries.size == pupils.size
  prove every index, pupil in pupils {
    read_pupil(entries[index]) is some(found) and is_same_but_for_name(found, pupil)
  } by {
    pupil_reads_back(pupil, entries[index])
  }

  all_are_read(entries, pupils)
}

proof fn others_read_back(left_out: [LeftOut]) {
  claim read_others(write_others(left_out)) == left_out

  prove every left in left_out {
    is_plain(write_left_out(left)) and read_left_out(write_left_out(left)) == left
  } by {
    left_out_reads_back(left)
  }

  if not left_out.is_empty() { join_splits(left_out.map(write_left_out)) }
}

proof fn code_has_three_parts(roll: Roll) {
  require every pupil in roll.pupils { summarize(pupil.report.code) == pupil.report }

  claim not write_pupils(roll.pupils).has('~') and not write_others(roll.left_out).has('~')
  claim checksum(roll).size == 8
  claim code_for(roll).cut('~').0 == write_pupils(roll.pupils)
    and code_for(roll).cut('~').1 is some(rest)
    and rest.cut('~').0 == write_others(roll.left_out)
    and rest.cut('~').1 == checksum(roll)

  prove every pupil in roll.pupils { is_plain(write_pupil(pupil)) } by { pupil_is_plain(pupil) }
  prove every left in roll.left_out { is_plain(write_left_out(left)) }
}

proof fn names_dont_affect_consistency(one: Roll, other: Roll) {
  require one.is_consistent() and is_same_but_for_names(other, one)

  claim other.is_consistent()
}

proof fn distinct_lines_come_once(lines: [Int]) {
  claim lines.all_distinct(it => it) == every line in lines { lines.count_of(line) == 1 }

  prove every j in 0..lines.size {
    every i in 0..j {
      if lines[i] == lines[j] { lines.count_of(lines[i]) >= 2 }
    }
  }
}
