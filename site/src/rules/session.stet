// One sitting: watch a rat, rate its bell, see its piles, and go on to the next.
import json { Json }
import ./casting { Seed, next_rat, useless_turn }
import ./piles { Effect, episodes_per_rat }
import ./rat { Rat }
import ./suspects { Verdict }

pub const rats_per_session = 6

pub type Seen = Int where 0 <= it <= episodes_per_rat
pub type Stage = watching(rat: Rat, seen: Seen) | reviewing | finished

pub type Session {
  pub readonly seed: Seed,
  pub readonly verdicts: List<Verdict>,
  pub readonly stage: Stage,
}
  claim match @stage {
    :watching(_, _) => @verdicts.size < rats_per_session
    :reviewing => 1 <= @verdicts.size <= rats_per_session
    :finished => @verdicts.size == rats_per_session
  }
  // Nobody gets past the openers without having judged a bell that's generous but useless.
  claim if @verdicts.size > useless_turn(@seed) {
    @verdicts[useless_turn(@seed)].rat.piles.is_generous_but_useless()
  }
  claim if @stage is :watching(rat, _) and @verdicts.size == useless_turn(@seed) {
    rat.piles.is_generous_but_useless()
  }
  // No answer is ever changed or dropped, by any method, and the seed stays what a link will hold.
  claim every method {
    @seed == old @seed
      and @verdicts.size >= (old @verdicts).size
      and @verdicts[..(old @verdicts).size] == old @verdicts
  }
  // Playing on never makes a session that a reload would drop.
  claim every method {
    if old @follows_its_answers() { @follows_its_answers() }
  }

pub Stage is Json
pub Session is Json

pub fn Session.new(seed: Seed) -> Session {
  claim result.seed == seed and result.verdicts.is_empty() and result.stage is :watching(_, 0)
  claim result.follows_its_answers()

  Session { seed, verdicts: [], stage: :watching(next_rat(seed, []), 0) }
}

// Reads a saved session. Another version of the page may have chosen its rats in another way, and
// then its link wouldn't open.
pub fn Session.from_saved(text: Str) -> Session? {
  session = try json.try_decode<Session>(text)
  if session.follows_its_answers() { session } else { none }
}

// Each rat so far is the one that the seed and the answers before it give, episode for episode.
// This isn't a claim on Session, since the saved type would then change with the choice of rats.
fn Session.follows_its_answers(self) -> Bool {
  for turn, verdict in @verdicts {
    if verdict.rat != next_rat(@seed, @verdicts[..turn]) { return false }
  }

  if @stage is :watching(rat, _) { rat == next_rat(@seed, @verdicts) } else { true }
}

// The number of the rat that's being watched or reviewed, counting from 0. It's 6 at the end.
pub fn Session.turn(self) -> Int {
  if @stage is :reviewing { @verdicts.size - 1 } else { @verdicts.size }
}

// Notes that one more episode has been shown.
pub fn Session.see_episode(edit self) {
  claim @seed == old @seed and @verdicts == old @verdicts
  claim match old @stage {
    :watching(rat, seen) if seen < episodes_per_rat => @stage == :watching(rat, seen + 1)
    else => @stage == old @stage
  }

  if @stage is :watching(rat, seen) and seen < episodes_per_rat {
    @stage = :watching(rat, seen + 1)
  }
}

// A rating only counts once, for the rat that was watched, and after every one of its episodes.
pub fn Session.rate(edit self, rating: Effect) {
  claim match old @stage {
    :watching(rat, seen) if seen == episodes_per_rat =>
      @verdicts == old @verdicts + [Verdict { rat, rating }] and @stage is :reviewing
    else => identical(self, old self)
  }

  if @stage is :watching(rat, seen) and seen == episodes_per_rat {
    @verdicts.push(Verdict { rat, rating })
    @stage = :reviewing
  }
}

// Leaves a rat's piles, for the next rat or else the report.
pub fn Session.move_on(edit self) {
  claim @seed == old @seed and @verdicts == old @verdicts
  claim if old @stage is not :reviewing { identical(self, old self) }
  claim if old @stage is :reviewing {
    match @stage {
      :watching(rat, seen) => seen == 0
        and if @verdicts.size >= casting.opener_count {
          casting.is_most_telling(rat.piles, @verdicts)
            and casting.tells_two_apart(rat.piles, casting.contenders(@verdicts))
        }
      :reviewing => false
      :finished => true
    }
  }

  if @stage is not :reviewing { return }
  @stage = if @verdicts.size == rats_per_session {
    :finished
  } else {
    :watching(next_rat(@seed, @verdicts), 0)
  }
}

// Said plainly, in the counts of episodes: a finished session has a bell that made no difference,
// though a treat followed 70% of its rings or more.
pub proof fn has_a_useless_bell(session: Session) {
  claim if session.stage is :finished {
    any verdict in session.verdicts[..2] {
      piles = verdict.rat.piles
      (a, b) = (piles.bell_treat, piles.bell_nothing)
      (c, d) = (piles.silence_treat, piles.silence_nothing)
      a * (c + d) == c * (a + b) and 10 * a >= 7 * (a + b)
    }
  }
}
