// The quiet way to the class page, from the first screen and from every report.
import ../rules/address

pub view ForTeachers() {
  <a class="muted" href={address.to_own_class}>"For teachers"</a>
}
