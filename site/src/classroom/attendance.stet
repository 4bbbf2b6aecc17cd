// How many lines were counted, and why each of the others wasn't.
import ../rules/roll { Roll }
import ../words

pub view Attendance(roll: Roll) {
  (counted, left_out) = (roll.pupils.size, roll.left_out.size)

  <p class="attendance" role="status">
    if counted + left_out > 0 {
      "{counted.with_noun("line", "lines")} counted, {left_out} not counted."
    }
  </p>
  if left_out > 0 {
    <ul class="left-out" aria-label="Lines that weren't counted">
      for left in roll.left_out {
        <li><b>"Line {left.line}:"</b>" {words.reason_label(left.reason)}"</li>
      }
    </ul>
  }
}
