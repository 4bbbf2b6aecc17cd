// The teacher's page: a list of a class's links, and what their reports add up to. A class that
// came by a link has the same findings, and no list.
import ../link_field { LinkField }
import ../register
import ../rules/address
import ../rules/class_link
import ../rules/roll { Pupil, Reason, Roll }
import ../screens/shared { Invitation }
import ./believers { Believers }
import ./counts { HabitCounts, PileCounts }
import ./entrance { ForTeachers }
import ./pupil_table { PupilTable }

// These are outside the views, so that going back from a report finds the rows in the same order.
var own_sort = ""
var shared_sort = ""

pub view Classroom() {
  <div class="classroom">
    <section class="panel">
      <p class="eyebrow">"For teachers"</p>
      <h1 tabindex="-1" autofocus>"See the whole class"</h1>
      <p class="lead">
        "Have each pupil play to the end, and send you the link from their report. Put the links "
        "here, a pupil to a line, with a name in front if you like."
      </p>
      <label class="hide-names">
        <input
          type="checkbox"
          role="switch"
          checked={register.hides_names}
          on.change={register.set_hides_names(checked)}
        />
        "Hide names"
      </label>
      if register.text_to_show is some(text) {
        <Box text={text}/>
      } else {
        <p class="muted">"Turn that off to see or change the list."</p>
      }
      <Attendance roll={register.roll}/>
      if not register.roll.pupils.is_empty() { <ClassLink roll={register.roll}/> }
    </section>
    if not register.roll.pupils.is_empty() {
      <Findings pupils={register.roll.pupils} has_names={true} sort={edit @own_sort}/>
    }
  </div>
}

// It leaves this tab's own list, switch and session alone.
pub view SharedClass(code: Str) {
  live found = class_link.open(code)

  <div class="classroom">
    if @found is some(roll) {
      <section class="panel">
        <h1 tabindex="-1" autofocus>"A shared class"</h1>
        <p class="lead">
          "This is a shared class, as it stood when its link was made. "
          "It gives the game away, so play first."
        </p>
        <Exits/>
        <Attendance roll={roll}/>
      </section>
      <Findings pupils={roll.pupils} has_names={false} sort={edit @shared_sort}/>
    } else {
      <section class="panel">
        <h1>"That link doesn't hold a class."</h1>
        <p class="lead">
          "It may have been cut short or mistyped, or made by an earlier version of the page. "
          "Ask for it again."
        </p>
        <Exits/>
      </section>
    }
  </div>
}

view Exits() {
  <div class="row exits"><Invitation/><ForTeachers/></div>
}

view Findings(pupils: List<Pupil>, has_names: Bool, edit sort: Text) {
  live reports = pupils.map(pupil => pupil.report)

  <Believers reports={@reports}/>
  <PileCounts reports={@reports}/>
  <HabitCounts reports={@reports}/>
  <PupilTable pupils={pupils} has_names={has_names} sort={edit @sort}/>
}

// A browser's spelling checker may send what's typed away, and its autofill may keep it.
view Box(text: Str) {
  <div class="box">
    <textarea
      aria-label="Names and links"
      placeholder="Name and link"
      wrap="off"
      spellcheck="false"
      autocomplete="off"
      translate="no"
      value={text}
      on.input={register.set_text(value)}
    ></textarea>
    <small class="muted">"The list stays in this tab, and goes when you close it."</small>
  </div>
}

view ClassLink(roll: Roll) {
  live code = class_link.code_for(roll)

  <div class="class-link">
    <p><b>"Link to this class"</b></p>
    <p class="muted">
      "It holds these figures, and no names. If you change the list, copy it again."
    </p>
    // The key takes "Copied." away once the clipboard's link is out of date.
    <LinkField key={@code} label="Link to this class" ending={address.class_ending(@code)}/>
  </div>
}

view Attendance(roll: Roll) {
  (counted, left_out) = (roll.pupils.size, roll.left_out.size)

  <p class="attendance" role="status">
    if counted + left_out > 0 {
      "{counted.with_noun("line", "lines")} counted, {left_out} not counted."
    }
  </p>
  if left_out > 0 {
    <ul class="left-out" aria-label="Lines that weren't counted">
      for left in roll.left_out { <li><b>"Line {left.line}:"</b>" {explain(left.reason)}"</li> }
    </ul>
  }
}

fn explain(reason: Reason) -> Text {
  match reason {
    :no_link => "no link"
    :several_links => "more than one link"
    :does_not_open => "the link doesn't open"
    :same_report(line) => "the same report as line {line}"
  }
}
