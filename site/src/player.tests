// What the page tests do and read, as a player would.
import test_tabs { BrowserTab, css, wait }

// Lets the episodes play for a while, and notes each one as its captions appear.
pub fn note_episodes(tab: BrowserTab, time: Duration, edit noted: List<Text>) {
  var was_showing = tab.count(css(".caption")) == 2
  for _ in 0..time.ms() / 150 {
    wait(150ms)
    captions = tab.texts(css(".caption"))
    if captions.size == 2 and not was_showing { noted.push(captions.join(" ")) }
    was_showing = captions.size == 2
  }
}
