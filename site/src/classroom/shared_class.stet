// Shows a class that came by a link. It leaves this tab's own list, switch and session alone.
import ../entrances { ForTeachers, Invitation }
import ../rules/class_link
import ./attendance { Attendance }
import ./findings { Findings }

// This is outside the view, so that going back from a report finds the rows in the same order.
var sort = ""

pub view SharedClass(code: Str) {
  live found = class_link.open(code)

  <div class="classroom">
    if @found is some(roll) {
      <section class="panel">
        <h1 tabindex="-1" autofocus>"A shared class"</h1>
        <p class="lead">
          "This is a shared class, as it stood when its link was made. "
          "It gives the game away, so play first."
        </p>
        <Exits/>
        <Attendance roll={roll}/>
      </section>
      <Findings pupils={roll.pupils} has_names={false} sort={edit @sort}/>
    } else {
      <NoClass/>
    }
  </div>
}

view NoClass() {
  <section class="panel">
    <h1>"That link doesn't hold a class."</h1>
    <p class="lead">
      "It may have been cut short or mistyped, or made by an earlier version of the page. "
      "Ask for it again."
    </p>
    <Exits/>
  </section>
}

view Exits() {
  <div class="row exits"><Invitation/><ForTeachers/></div>
}
