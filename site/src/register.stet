// Holds the teacher's list, and keeps it across a reload.
import router
import storage
import ./rules/roll { Roll, read_list }
import ./rules/summary { Shelf }

// A link that has both is a report's.
pub live is_open = router.query("class") is not none and router.query("report") is none

// Pupils share computers, so their names go with the tab.
live saved_text = storage.slot("class", "", area: :tab)

pub live text = @saved_text.value
pub var roll = Roll {}
var shelf = Shelf()

pub fn set_text(typed: Text) { @saved_text.set(typed) }

// The game and the reports never wait for a class's links to be opened.
task follow_the_list {
  run while @is_open
  restart on @text

  @roll = read_list(@text, edit @shelf)
}
