// The quiet way to the class page, from the first screen and from every report.

pub view ForTeachers() {
  <a class="muted" href="./?class">"For teachers"</a>
}
