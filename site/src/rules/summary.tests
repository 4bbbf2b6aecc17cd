import ./casting { Seed }
import ./playing { play }
import ./pupils { code_a }

test "a summary has the useless bell's rating first, whichever bell was met first" {
  expect summarize(code_a) == Summary {
    code: code_a,
    useless: 80,
    stingy: 50,
    habits: [:forecaster],
    pulls: [:raises, :lowers, :ignored, :ignored],
  }

  expect summarize("d7a6ec18.31_40_0_10_-10_-50_-20").map(it => (it.useless, it.stingy)) == (0, 40)
}

test "a summary has every habit that was given, and not one that was merely the closest" {
  expect summarize("9d285ced.719600_10_25_-20_15_-30_5")?.habits == [:scorekeeper, :experimenter]

  unexplained = summarize("29e8d309.58_-30_70_90_-85_100_-100") else panic("it was refused")
  expect unexplained.habits.is_empty() and unexplained.pulls == [none, none, none, none]
}

test "a shelf gives the same answer the second time, for a good code and a bad one" (
  seed: Seed,
  ratings: [Effect; 6],
) {
  code = link.code_for(play(seed, ratings))
  var shelf = Shelf()
  for _ in 0..2 {
    expect shelf.open(code)?.code == code
    expect shelf.open("{code}0") is none
  }
}
