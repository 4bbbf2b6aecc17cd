// How a class's ratings are heaped up, a dot for each, along the scale from −100 to +100.
import ./piles { Effect }

// The slider moves in fives, so only a link that was made by hand has a rating between two heaps.
const step = 5
const heap_count = 41

// This is in heaps' widths, and fits on a projector.
const tallest_heap = 14

pub fn rating_under(heap: Int) -> Int { step * heap - 100 }

// How many ratings are nearest to each of the slider's stops.
pub fn heaps(ratings: [Effect]) -> List<Int> {
  List.filled_by(heap_count, heap => ratings.count(rating => (rating + 102) / step == heap))
}

// How many dots lie side by side in each of a bell's heaps. With two, they're half the size, and
// the heaps are a quarter as tall.
pub fn dots_across(counts: [Int]) -> Int {
  var across = 1
  while counts.any(count => count > tallest_heap * across * across) { across += 1 }

  across
}
