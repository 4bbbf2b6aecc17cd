test "the effect compares rates, and not counts" {
  // The bell is followed by twice as many treats as silence, and still does harm.
  piles = Piles { bell_treat: 18, bell_nothing: 12, silence_treat: 9, silence_nothing: 1 }
  expect (piles.rings(), piles.silences(), piles.treats()) == (30, 10, 27)
  expect (piles.bell_rate(), piles.silence_rate(), piles.effect()) == (60, 90, -30)
  expect Episode.all.map(kind => piles.count(kind)) == [18, 12, 9, 1]
}

expect Piles.from_rates(3, 8, 8).is_generous_but_useless()
expect not Piles.from_rates(3, 9, 8).is_generous_but_useless()
expect not Piles.from_rates(3, 2, 2).is_generous_but_useless()

expect Set.of(all_piles()).size == 3 * 9 * 9
