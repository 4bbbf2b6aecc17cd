import ./piles { Tens, Tenths }

test "counting a rat's episodes by hand gives its effect" (
  seed: u32,
  rings: Tens,
  after_bell: Tenths,
  after_silence: Tenths,
) {
  var rng = random.new(seed)
  rat = Rat.deal(Piles.from_rates(rings, after_bell, after_silence), edit rng)
  expect rat.effect() == treat_rate(rat, has_bell: true) - treat_rate(rat, has_bell: false)
}

fn treat_rate(rat: Rat, has_bell: Bool) -> Int {
  alike = rat.episodes.filter(episode => episode.has_bell == has_bell)
  100 * alike.count(episode => episode.has_treat) / alike.size
}

test "two deals of the same piles come in different orders" {
  var rng = random.new(1)
  piles = Piles.from_rates(2, 5, 5)
  first = Rat.deal(piles, edit rng)
  expect first.episodes != Rat.deal(piles, edit rng).episodes
}
