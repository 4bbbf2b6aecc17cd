// Where each episode's card lies, on a table that's ten cards wide and four deep.
import ./rat { Rat }

pub const columns = 10

pub data Place { column: Int, row: Int }

pub fn in_order(index: Int) -> Place { Place { column: index % columns, row: index / columns } }

// Rings fill the top rows and silences the rest, each with its treats on the left. Both are ten
// cards wide, so the width of a pile of treats is the chance of a treat.
pub fn in_piles(rat: Rat, index: Int) -> Place {
  episode = rat.episodes[index]
  ring_rows = rat.piles.rings() / columns
  (top, depth, rate) = if episode.has_bell {
    (0, ring_rows, rat.piles.bell_rate())
  } else {
    (ring_rows, rat.piles.silences() / columns, rat.piles.silence_rate())
  }

  left = if episode.has_treat { 0 } else { rate * columns / 100 }
  earlier = rat.episodes[..index].count(other => other == episode)
  Place { column: left + earlier / depth, row: top + earlier % depth }
}
