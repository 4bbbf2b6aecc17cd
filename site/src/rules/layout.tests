import random
import ./piles { Piles }

test "every card has a place of its own, inside its own pile" {
  var rng = random.new(0)
  for rings in 1..=3 {
    for after_bell in 1..=9 {
      for after_silence in 1..=9 {
        rat = Rat.deal(Piles.from_rates(rings, after_bell, after_silence), edit rng)
        places = List.filled_by(40, index => in_piles(rat, index))
        expect Set.of(places) == Set.of(List.filled_by(40, in_order))

        for index, episode in rat.episodes {
          treat_columns = if episode.has_bell { after_bell } else { after_silence }
          expect (places[index].row < rings) == episode.has_bell
          expect (places[index].column < treat_columns) == episode.has_treat
        }
      }
    }
  }
}
