// Tallies a class as its teacher used to, from the words of each report.
import test_tabs { BrowserTab, css, open_blank_tab }
import ../player { link_for, number }
import ../rules/casting { Seed }
import ../rules/habits { Habit }
import ../rules/piles { Effect, Piles }
import ../rules/playing { play_by }
import ./teacher { column, open_class }

with test_tabs

// Made-up answers seldom get a habit, so these players mostly follow one or two by turns.
data Player { seed: Seed, habits: [Habit; 2], useless: Effect? }
type Players = List<Player> where 1 <= it.size <= 4

fn Player.rating(self, turn: Int, piles: Piles) -> Effect {
  usual = @habits[turn % 2].rating(piles)
  if piles.effect() == 0 { @useless else usual } else { usual }
}

data Notes { trust: Text, pulls: List<Text>, habits: Text, useless: Text, stingy: Text }

fn read_report(tab: BrowserTab, link: Str) -> Notes {
  tab.visit(link)
  named = tab.texts(css("h1"))[0].strip_prefix("You judge like ").map(it => "{it}") else "None."
  ratings = tab.texts(css(".faith .you dd"))
  Notes {
    trust: tab.texts(css(".faith h2"))[0],
    pulls: tab.texts(css(".pull")),
    habits: " {named}".replace(" a ", " ").replace(" an ", " ").replace(".", "").trim(),
    useless: ratings[0],
    stingy: ratings[1],
  }
}

// Strikes out the highest and the lowest until only the middle is left.
fn median(ratings: [Text]) -> F64 {
  var left = ratings.map(number).sorted()
  while left.size > 2 { left = left[1..left.size - 1].list() }

  F64(left.sum()) / F64(left.size)
}

fn figures(tab: BrowserTab, selector: Str) -> List<Int> { tab.texts(css(selector)).map(number) }

test "every figure is what opening the reports and tallying them gives" (players: Players) {
  set_time_limit(120s)
  links = players.map(
    player => link_for(play_by(player.seed, (turn, piles) => player.rating(turn, piles)))
  )
  reader = open_blank_tab()
  var notes = List<Notes>()
  for link in Set.of(links) { notes.push(read_report(reader, link)) }

  tab = open_class(links.join("\n"))
  expect column(tab, 3) == notes.map(it => it.habits)
  expect column(tab, 4) == notes.map(it => it.useless)
  expect column(tab, 5) == notes.map(it => it.stingy)

  expect figures(tab, ".trust-counts b")
    == ["more than", "some of", "didn't fool", "blamed"].map(said => {
      notes.count(it => it.trust.contains(said))
    })

  expect tab.texts(css(".median b")).filter_map(it => it.replace("−", "-").to_float())
    == [median(notes.map(it => it.useless)), median(notes.map(it => it.stingy))]
  expect tab.count(css(".useless .dot")) == notes.size
    and tab.count(css(".stingy .dot")) == notes.size

  for pile in 0..4 {
    told = ["Raises your faith", "Lowers your faith", "Ignored", "Can't tell"]
    expect figures(tab, ".piles article:nth-child({pile + 1}) b")
      == told.map(label => notes.count(it => it.pulls[pile] == label))
  }

  several = notes.filter(it => it.habits.contains(" or "))
  expect figures(tab, ".given b") == Habit.all.flat_map(habit => {
    [
      notes.count(it => it.habits == habit.title),
      several.count(it => it.habits.contains(habit.title)),
    ]
  })

  expect figures(tab, ".habit-counts footer b")
    == [several.size, notes.count(it => it.habits == "None")]
}
