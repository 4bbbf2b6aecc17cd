// What each habit's rating means, apart from the code that works it out. The report names the piles
// that someone heeds by `pull`, and finds their habit by `rating`, so the two have to agree.
import ./habits { Habit, pull }
import ./piles { Episode, Piles }

// A rat's piles always total 40, so none can grow by itself. These counts can.
pub spec data Counts {
  bell_treat: Int,
  bell_nothing: Int,
  silence_treat: Int,
  silence_nothing: Int,
}

pub spec data Fraction { above: Int, below: Int }

pub spec fn counts_of(piles: Piles) -> Counts {
  Counts {
    bell_treat: piles.bell_treat,
    bell_nothing: piles.bell_nothing,
    silence_treat: piles.silence_treat,
    silence_nothing: piles.silence_nothing,
  }
}

// This is README.md's table, with nothing rounded. A fraction of 1 is a rating of +100.
pub spec fn formula(habit: Habit, counts: Counts) -> Fraction {
  (a, b) = (counts.bell_treat, counts.bell_nothing)
  (c, d) = (counts.silence_treat, counts.silence_nothing)
  match habit {
    :collector => Fraction { above: a, below: 40 }
    :bell_watcher => Fraction { above: a - b, below: a + b }
    :forecaster => Fraction { above: a, below: a + b }
    :treat_tracer => Fraction { above: a - c, below: a + c }
    :optimist => Fraction { above: a + c - 20, below: 20 }
    :scorekeeper => Fraction { above: a + d - b - c, below: 40 }
    :experimenter => Fraction { above: a * (c + d) - c * (a + b), below: (a + b) * (c + d) }
  }
}

spec fn with_one_more(counts: Counts, pile: Episode) -> Counts {
  match pile {
    :bell_treat => Counts { ..counts, bell_treat: counts.bell_treat + 1 }
    :bell_nothing => Counts { ..counts, bell_nothing: counts.bell_nothing + 1 }
    :silence_treat => Counts { ..counts, silence_treat: counts.silence_treat + 1 }
    :silence_nothing => Counts { ..counts, silence_nothing: counts.silence_nothing + 1 }
  }
}

// One more episode in a pile raises a habit's formula, lowers it or leaves it, just as `pull` says.
pub proof fn pulls_follow_the_formulas(habit: Habit, pile: Episode, counts: Counts) {
  require counts.bell_treat > 0 and counts.bell_nothing > 0
  require counts.silence_treat > 0 and counts.silence_nothing > 0

  spec was = formula(habit, counts)
  spec now = formula(habit, with_one_more(counts, pile))
  claim was.below > 0 and now.below > 0
  claim match pull(habit, pile) {
    :raises => now.above * was.below > was.above * now.below
    :lowers => now.above * was.below < was.above * now.below
    :ignored => now.above * was.below == was.above * now.below
  } by {
    if habit == :experimenter { pulls_on_the_true_effect(pile, counts) }
    cases habit
  }
}

// Multiplied out, the change in the true effect is one count times a square.
proof fn pulls_on_the_true_effect(pile: Episode, counts: Counts) {
  spec was = formula(:experimenter, counts)
  spec now = formula(:experimenter, with_one_more(counts, pile))
  spec rings = counts.bell_treat + counts.bell_nothing
  spec silences = counts.silence_treat + counts.silence_nothing
  claim now.above * was.below - was.above * now.below == match pile {
    :bell_treat => counts.bell_nothing * silences * silences
    :bell_nothing => -counts.bell_treat * silences * silences
    :silence_treat => -counts.silence_nothing * rings * rings
    :silence_nothing => counts.silence_treat * rings * rings
  }
}

// Nobody is told that they ignore a pile that moves their habit: two rats that differ only in
// ignored piles get the same rating.
pub proof fn ignored_piles_change_nothing(habit: Habit, one: Piles, other: Piles) {
  require every pile in Episode.all {
    pull(habit, pile) == :ignored or one.count(pile) == other.count(pile)
  }

  claim habit.rating(one) == habit.rating(other)
}

// The Experimenter finds the true effect, and a session's useless bell takes in every other habit.
pub proof fn only_the_experimenter_sees_through(habit: Habit, piles: Piles) {
  claim Habit.experimenter.rating(piles) == piles.effect()
  claim if piles.rings() == 30 and piles.is_generous_but_useless() and habit != :experimenter {
    habit.rating(piles) > 0
  }
}
