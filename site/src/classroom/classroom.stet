// The teacher's page: a list of a class's links, and what their reports add up to.
import ../register
import ../rules/roll { Reason, Roll }
import ./believers { Believers }
import ./counts { HabitCounts, PileCounts }
import ./pupil_table { PupilTable }

pub view Classroom() {
  live reports = register.roll.pupils.map(pupil => pupil.report)

  <div class="classroom">
    <section class="panel">
      <p class="eyebrow">"For teachers"</p>
      <h1 tabindex="-1" autofocus>"See the whole class"</h1>
      <p class="lead">
        "Have each pupil play to the end, and send you the link from their report. Put the links "
        "here, a pupil to a line, with a name in front if you like."
      </p>
      <label class="hide-names">
        <input
          type="checkbox"
          role="switch"
          checked={register.hides_names}
          on.change={register.set_hides_names(checked)}
        />
        "Hide names"
      </label>
      if register.text_to_show is some(text) {
        <Box text={text}/>
      } else {
        <p class="muted">"Turn that off to see or change the list."</p>
      }
      <Attendance roll={register.roll}/>
    </section>
    if not @reports.is_empty() {
      <Believers reports={@reports}/>
      <PileCounts reports={@reports}/>
      <HabitCounts reports={@reports}/>
      <PupilTable pupils={register.roll.pupils}/>
    }
  </div>
}

// A browser's spelling checker may send what's typed away, and its autofill may keep it.
view Box(text: Str) {
  <div class="box">
    <textarea
      aria-label="Names and links"
      placeholder="Name and link"
      wrap="off"
      spellcheck="false"
      autocomplete="off"
      translate="no"
      value={text}
      on.input={register.set_text(value)}
    ></textarea>
    <small class="muted">"The list stays in this tab, and goes when you close it."</small>
  </div>
}

view Attendance(roll: Roll) {
  (counted, left_out) = (roll.pupils.size, roll.left_out.size)

  <p class="attendance" role="status">
    if counted + left_out > 0 {
      "{counted.with_noun("line", "lines")} counted, {left_out} not counted."
    }
  </p>
  if left_out > 0 {
    <ul class="left-out" aria-label="Lines that weren't counted">
      for left in roll.left_out { <li><b>"Line {left.line}:"</b>" {explain(left.reason)}"</li> }
    </ul>
  }
}

fn explain(reason: Reason) -> Text {
  match reason {
    :no_link => "no link"
    :several_links => "more than one link"
    :does_not_open => "the link doesn't open"
    :same_report(line) => "the same report as line {line}"
  }
}
