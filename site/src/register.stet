// Holds the teacher's list, and keeps it across a reload. While names are hidden, nothing that
// other files can read here has one.
import storage
import ./navigation
import ./rules/roll { Roll, read_list }
import ./rules/summary { Shelf }

// Pupils share computers, so their names go with the tab.
live saved_text = storage.slot("class", "", area: :tab)
live saved_switch = storage.slot("hide-names", false, area: :tab)

var named_roll = Roll {}
var shelf = Shelf()

pub live hides_names = @saved_switch.value
pub live text_to_show: Text? = if @hides_names { none } else { @saved_text.value }
pub live roll = if @hides_names { @named_roll.without_names() } else { @named_roll }

pub fn set_text(typed: Text) { @saved_text.set(typed) }
pub fn set_hides_names(is_on: Bool) { @saved_switch.set(is_on) }

// The game and the reports never wait for a class's links to be opened.
task follow_the_list {
  run while navigation.current is :own_class
  restart on @saved_text.value

  @named_roll = read_list(@saved_text.value, edit @shelf)
}
