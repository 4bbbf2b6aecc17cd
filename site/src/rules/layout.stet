// Where each episode's card lies, on a table that's ten cards wide and four deep.
import ./rat { Rat }

pub const columns = 10

pub data Place { column: Int, row: Int }

pub fn in_order(index: Int) -> Place { Place { column: index % columns, row: index / columns } }

// Rings fill the top rows and silences the rest, each with its treats on the left. Both are ten
// cards wide, so the width of a pile of treats is the chance of a treat.
pub fn in_piles(rat: Rat, index: Int) -> Place {
  require 0 <= index < rat.episodes.size

  // Every card is on the table, and inside its own pile.
  spec card = rat.episodes[index]
  spec chance = if card.has_bell { rat.piles.bell_rate() } else { rat.piles.silence_rate() }
  claim 0 <= result.row < 4 and 0 <= result.column < 10
  claim (10 * result.row < rat.piles.rings()) == card.has_bell
  claim (10 * result.column < chance) == card.has_treat

  episode = rat.episodes[index]
  ring_rows = rat.piles.rings() / columns
  (top, depth, rate) = if episode.has_bell {
    (0, ring_rows, rat.piles.bell_rate())
  } else {
    (ring_rows, rat.piles.silences() / columns, rat.piles.silence_rate())
  }

  left = if episode.has_treat { 0 } else { rate * columns / 100 }
  earlier = rat.episodes[..index].count(other => other == episode)
  prove earlier < rat.episodes.count(other => other == episode)
  prove rate % 10 == 0 and 1 <= depth <= 3
  prove 10 * (earlier / depth) < (if episode.has_treat { rate } else { 100 - rate })

  Place { column: left + earlier / depth, row: top + earlier % depth }
}
