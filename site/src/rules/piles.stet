// The four kinds of episode, and what a count of each says about a bell.
import json { Json }

pub const episodes_per_rat = 40

pub table Episode | has_bell: Bool | has_treat: Bool | label: Str {
  bell_treat      | true           | true            | "Bell, treat"
  bell_nothing    | true           | false           | "Bell, nothing"
  silence_treat   | false          | true            | "Silence, treat"
  silence_nothing | false          | false           | "Silence, nothing"
}

// How much ringing raises or lowers the chance of a treat, in percentage points.
pub type Effect = Int where -100 <= it <= 100
pub type Percent = Int where 0 <= it <= 100
type PileSize = Int where 1 <= it <= episodes_per_rat

// How many of a rat's episodes are of each kind. Rings and silences come in tens, and treats follow
// a whole number of tenths of each, so that no rate or effect ever has to be rounded.
pub type Piles {
  pub readonly bell_treat: PileSize,
  pub readonly bell_nothing: PileSize,
  pub readonly silence_treat: PileSize,
  pub readonly silence_nothing: PileSize,
}
  claim @bell_treat + @bell_nothing + @silence_treat + @silence_nothing == episodes_per_rat
  claim is_in_tenths(@bell_treat, @bell_nothing) and is_in_tenths(@silence_treat, @silence_nothing)

pub Episode is Json
pub Piles is Json

fn is_in_tenths(treats: PileSize, blanks: PileSize) -> Bool {
  match treats + blanks {
    10 => true
    20 => treats % 2 == 0
    30 => treats % 3 == 0
    else => false
  }
}

pub type Tens = Int where 1 <= it <= 3
pub type Tenths = Int where 1 <= it <= 9

// The piles of a rat that rings `rings` times ten, and is fed at these two rates.
pub fn Piles.from_rates(rings: Tens, after_bell: Tenths, after_silence: Tenths) -> Piles {
  claim result.rings() == 10 * rings
  claim result.bell_rate() == 10 * after_bell and result.silence_rate() == 10 * after_silence

  silences = 4 - rings
  Piles {
    bell_treat: rings * after_bell,
    bell_nothing: rings * (10 - after_bell),
    silence_treat: silences * after_silence,
    silence_nothing: silences * (10 - after_silence),
  }
}

// Every set of piles that a rat can have.
pub fn all_piles() -> List<Piles> {
  claim every piles: Piles { result.has(piles) }

  var all = List<Piles>()
  for rings in 1..4 {
    for after_bell in 1..10 {
      for after_silence in 1..10 {
        invariant has_all_below(all, 100 * rings + 10 * after_bell + after_silence)

        all.push(Piles.from_rates(rings, after_bell, after_silence))
      }
    }
  }

  prove every piles: Piles { all.has(piles) } by { comes_from_rates(piles) }
  all
}

// The three digits of `limit` are rings and rates, as `from_rates` takes them.
spec fn has_all_below(all: [Piles], limit: Int) -> Bool {
  every rings: Tens {
    every after_bell: Tenths {
      every after_silence: Tenths {
        if 100 * rings + 10 * after_bell + after_silence < limit {
          all.has(Piles.from_rates(rings, after_bell, after_silence))
        }
      }
    }
  }
}

proof fn comes_from_rates(piles: Piles) {
  claim piles
    == Piles.from_rates(piles.rings() / 10, piles.bell_rate() / 10, piles.silence_rate() / 10)
}

pub fn Piles.count(self, kind: Episode) -> Int {
  match kind {
    :bell_treat => @bell_treat
    :bell_nothing => @bell_nothing
    :silence_treat => @silence_treat
    :silence_nothing => @silence_nothing
  }
}

pub fn Piles.rings(self) -> Int { @bell_treat + @bell_nothing }
pub fn Piles.silences(self) -> Int { @silence_treat + @silence_nothing }
pub fn Piles.treats(self) -> Int { @bell_treat + @silence_treat }

pub fn Piles.bell_rate(self) -> Percent {
  claim result * @rings() == 100 * @bell_treat

  100 * @bell_treat / @rings()
}

pub fn Piles.silence_rate(self) -> Percent {
  claim result * @silences() == 100 * @silence_treat

  100 * @silence_treat / @silences()
}

// The true effect of ringing, which psychologists call ΔP.
pub fn Piles.effect(self) -> Effect {
  claim result * @rings() * @silences()
    == 100 * (@bell_treat * @silences() - @silence_treat * @rings())

  // A bell is never called helpful, harmful or useless unless the odds of a treat say so too.
  claim (result > 0) == (@bell_treat * @silence_nothing > @silence_treat * @bell_nothing)
  claim (result == 0) == (@bell_treat * @silence_nothing == @silence_treat * @bell_nothing)

  @bell_rate() - @silence_rate()
}

// Treats follow most rings, and follow silence at precisely the same rate.
pub fn Piles.is_generous_but_useless(self) -> Bool {
  @bell_rate() >= 70 and @bell_rate() == @silence_rate()
}
