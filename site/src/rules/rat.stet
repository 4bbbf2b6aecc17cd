// A rat is a run of episodes, in the order that they're shown.
import json { Json }
import random { Rng }
import ./piles { Effect, Episode, Piles, episodes_per_rat }

// Episodes are dealt like cards, and not rolled like dice, so the piles are never a near miss.
pub type Rat { pub readonly episodes: List<Episode>, pub readonly piles: Piles }
  claim @episodes.size == episodes_per_rat
  claim every kind in Episode.all {
    @episodes.count(shown => shown == kind) == @piles.count(kind)
  }

pub Rat is Json

pub fn Rat.deal(piles: Piles, edit rng: Rng) -> Rat {
  claim result.piles == piles

  var episodes = List<Episode>()
  episodes.grow_by(piles.bell_treat, :bell_treat)
  episodes.grow_by(piles.bell_nothing, :bell_nothing)
  episodes.grow_by(piles.silence_treat, :silence_treat)
  episodes.grow_by(piles.silence_nothing, :silence_nothing)
  rng.shuffle(edit episodes)
  Rat { episodes, piles }
}

// The share of rings that a treat followed, less the share of silences, with nothing rounded off.
pub fn Rat.effect(self) -> Effect {
  spec fed_rings = @episodes.count(shown => shown == :bell_treat)
  spec fed_silences = @episodes.count(shown => shown == :silence_treat)
  spec rings = fed_rings + @episodes.count(shown => shown == :bell_nothing)
  spec silences = fed_silences + @episodes.count(shown => shown == :silence_nothing)
  claim result * rings * silences == 100 * (fed_rings * silences - fed_silences * rings)

  prove fed_rings == @piles.bell_treat and fed_silences == @piles.silence_treat
  prove rings == @piles.rings() and silences == @piles.silences()
  @piles.effect()
}
