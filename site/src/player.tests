// What the page tests do and read, as a player would.
import json
import test_tabs { BrowserTab, css, open_tab, wait }
import ./rules/casting { Seed }
import ./rules/link
import ./rules/piles { Effect }
import ./rules/playing
import ./rules/session { Session }

// The link that the page hands to someone who gives these answers.
pub fn link_to(seed: Seed, ratings: [Effect]) -> Text { link_for(playing.play(seed, ratings)) }

pub fn link_for(session: Session) -> Text { "/?report={link.code_for(session)}" }

// Opens the page with its sound off. Sound would move a test to Chromium, which is far slower.
pub fn open_game() -> BrowserTab {
  tab = open_tab("/")
  tab.click("Sound")
  tab
}

pub fn saved_session(tab: BrowserTab) -> Text {
  tab.stored(:tab, "session") else panic("nothing was saved")
}

// Reloads the page with this text as its saved session.
pub fn reload_with(tab: BrowserTab, text: Str) {
  tab.store(:tab, "session", text)
  tab.reload()
}

// Opens the page at the next rat of someone who has given these answers.
pub fn open_game_after(seed: Seed, ratings: [Effect]) -> BrowserTab {
  tab = open_game()
  reload_with(tab, json.encode(playing.play(seed, ratings)))
  tab
}

// Lets the episodes play for a while, and notes each one as its captions appear.
pub fn note_episodes(tab: BrowserTab, time: Duration, edit noted: List<Text>) {
  var was_showing = tab.count(css(".caption")) == 2
  for _ in 0..time.ms() / 150 {
    wait(150ms)
    captions = tab.texts(css(".caption"))
    if captions.size == 2 and not was_showing { noted.push(captions.join(" ")) }
    was_showing = captions.size == 2
  }
}

// The count of each kind of episode, as a careful player would keep it from the captions.
pub data Tally { bell_treat: Int, bell_nothing: Int, silence_treat: Int, silence_nothing: Int }

pub fn Tally.rings(self) -> Int { @bell_treat + @bell_nothing }
pub fn Tally.silences(self) -> Int { @silence_treat + @silence_nothing }
pub fn Tally.bell_rate(self) -> Int { 100 * @bell_treat / @rings() }
pub fn Tally.silence_rate(self) -> Int { 100 * @silence_treat / @silences() }
pub fn Tally.effect(self) -> Int { @bell_rate() - @silence_rate() }

pub fn tally(noted: [Text]) -> Tally {
  Tally {
    bell_treat: noted.count(it => it == "Bell Treat"),
    bell_nothing: noted.count(it => it == "Bell Nothing"),
    silence_treat: noted.count(it => it == "Silence Treat"),
    silence_nothing: noted.count(it => it == "Silence Nothing"),
  }
}

// Watches the rat that's waiting, and returns its episodes' captions.
pub fn watch_rat(tab: BrowserTab) -> List<Text> {
  var noted = List<Text>()
  tab.click(css("button.primary"))
  note_episodes(tab, 39s, edit noted)
  noted
}

pub fn skip_rat(tab: BrowserTab) {
  tab.click(css("button.primary"))
  wait(39s)
}

// Gives a rating once the button is ready, and waits for the answer.
pub fn rate(tab: BrowserTab, rating: Int) {
  tab.type(css("#rating"), "{rating}")
  wait(1s)
  tab.click("Lock it in")
  wait(3s)
}

// Reads a number as the page writes it, with a real minus sign.
pub fn number(text: Str) -> Int {
  text.replace("−", "-").to_int() else panic("not a number: {text}")
}

// Watches a rat, rates it from its tally, and moves on.
pub fn play_rat(tab: BrowserTab, judge: fn(Tally) -> Int) -> Tally {
  seen = tally(watch_rat(tab))
  rate(tab, judge(seen))
  tab.click(css("button.primary"))
  seen
}

pub fn play_session(tab: BrowserTab, judge: fn(Tally) -> Int) -> List<Tally> {
  var rats = List<Tally>()
  for _ in 0..6 { rats.push(play_rat(tab, judge)) }

  rats
}

// Reads the kind and position of each card in a part of the page, in the order that they're drawn.
pub fn cards(tab: BrowserTab, inside: Str) -> List<(Text, Int, Int)> {
  List.filled_by(tab.count(css("{inside} .episode")), index => {
    card = css("{inside} .sorting > :nth-child({index + 2})")
    kind = (tab.attribute(card, "class") else "").replace("episode ", "")
    style = tab.attribute(card, "style") else ""
    numbers =
      style.replace("px", " ").replace(":", " ").words().list().filter_map(it => it.to_int())
    (kind, numbers[0], numbers[1])
  })
}

// Rings are above silences, treats are to the left of empty dishes, and no card hides another.
pub fn are_in_piles(drawn: [(Text, Int, Int)]) -> Bool {
  for (kind, x, y) in drawn {
    for (other, other_x, other_y) in drawn {
      if kind.starts_with("bell") and other.starts_with("silence") and y >= other_y { return false }
      if other == kind.replace("treat", "nothing") and other != kind and x >= other_x {
        return false
      }
    }
  }

  Set.of(drawn.map(((_, x, y)) => (x, y))).size == 40
}
