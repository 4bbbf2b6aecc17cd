// The teacher's page: a list of a class's links, and what their reports add up to.
import ../register
import ./attendance { Attendance }
import ./class_sharing { ClassSharing }
import ./findings { Findings }
import ./list_box { ListBox }

// This is outside the view, so that going back from a report finds the rows in the same order.
var sort = ""

pub view OwnClass() {
  <div class="classroom">
    <section class="panel">
      <p class="eyebrow">"For teachers"</p>
      <h1 tabindex="-1" autofocus>"See the whole class"</h1>
      <p class="lead">
        "Have each pupil play to the end, and send you the link from their report. Put the links "
        "here, a pupil to a line, with a name in front if you like."
      </p>
      <label class="hide-names">
        <input
          type="checkbox"
          role="switch"
          checked={register.hides_names}
          on.change={register.set_hides_names(checked)}
        />
        "Hide names"
      </label>
      if register.text_to_show is some(text) {
        <ListBox text={text}/>
      } else {
        <p class="muted">"Turn that off to see or change the list."</p>
      }
      <Attendance roll={register.roll}/>
      if not register.roll.pupils.is_empty() { <ClassSharing roll={register.roll}/> }
    </section>
    if not register.roll.pupils.is_empty() {
      <Findings pupils={register.roll.pupils} has_names={true} sort={edit @sort}/>
    }
  </div>
}
