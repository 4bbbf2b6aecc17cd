// What the class page's tests do and read, as a teacher would.
import test_tabs { BrowserTab, css, open_tab }

pub const box = "Names and links"

// Pastes a list in place of whatever is in the box.
pub fn paste_list(tab: BrowserTab, text: Str) {
  tab.type(box, "")
  tab.paste(box, text)
}

pub fn open_class(text: Str) -> BrowserTab {
  tab = open_tab("/?class")
  paste_list(tab, text)
  tab
}

pub fn attendance(tab: BrowserTab) -> Text { tab.texts(css(".attendance")).join("") }

// Everything that's counted, apart from the pupils' table.
pub fn all_figures(tab: BrowserTab) -> List<Text> {
  tab.texts(css(".attendance, .left-out, .believers, .pile-counts, .habit-counts"))
}

// Reads a column of the pupils' table. The first is 1.
pub fn column(tab: BrowserTab, number: Int) -> List<Text> {
  tab.texts(css(".pupils tbody td:nth-child({number})"))
}
