// An episode plays in three beats, and is counted as its outcome appears. A beat holds no episode
// of its own, so the box can only show what the session has.
import ./piles { Episode }
import ./session { Session }

pub type Beat = rest | action | outcome

// What the box shows. Each is none until that half of the episode has happened.
pub data Pose { rings: Bool? = none, is_fed: Bool? = none }

// The episode that will be counted next.
pub fn upcoming(session: Session) -> Episode? {
  claim (result is not none) == (session.stage is :watching(_, seen) and seen < 40)

  if session.stage is :watching(rat, seen) { rat.episodes.get(seen) } else { none }
}

// The episode whose outcome is on the screen, which is the last one that was counted.
pub fn Beat.on_show(self, session: Session) -> Episode? {
  claim result == match session.stage {
    :watching(rat, seen) if self == :outcome and seen > 0 => some(rat.episodes[seen - 1])
    else => none
  }

  :watching(rat, seen) = session.stage else return none
  if self == :outcome { rat.episodes.get(seen - 1) } else { none }
}

pub fn Beat.pose(self, session: Session) -> Pose {
  claim match @on_show(session) {
    some(:bell_treat) => result == Pose { rings: true, is_fed: true }
    some(:bell_nothing) => result == Pose { rings: true, is_fed: false }
    some(:silence_treat) => result == Pose { rings: false, is_fed: true }
    some(:silence_nothing) => result == Pose { rings: false, is_fed: false }
    none => result.is_fed is none
  }

  claim if self == :rest { result == Pose {} }

  if @on_show(session) is some(episode) {
    return Pose { rings: episode.has_bell, is_fed: episode.has_treat }
  }

  if self == :action { Pose { rings: upcoming(session)?.has_bell } } else { Pose {} }
}

// Returns the next beat.
pub fn Beat.advance(self, edit session: Session) -> Beat {
  spec next = upcoming(old session)
  claim result == match self {
    :rest if next is not none => Beat.action
    :action if next is not none => Beat.outcome
    else => Beat.rest
  }

  // The count goes up by one as an outcome appears, and nothing changes at any other time.
  claim if result != :outcome { session == old session }
  claim if result == :outcome and old session.stage is :watching(rat, seen) {
    session.stage == :watching(rat, seen + 1) and session.verdicts == old session.verdicts
  }

  // The outcome belongs to the episode that was due, and follows that episode's ring or silence.
  claim if result == :outcome {
    result.on_show(session) == next and result.pose(session).rings == @pose(old session).rings
  }

  if self == :outcome or upcoming(session) is none { return :rest }
  if self == :rest { return :action }
  session.see_episode()
  :outcome
}

// A pause is just a wait between two moves, and Step is one or more ticks.
pub type Move = tick | reload

// However a rat is played, the outcomes that appear are the episodes that it has counted, each
// once and in order. This is only here to be proved.
pub fn shows_what_it_counts(start: Session, moves: [Move]) -> Bool {
  claim result

  :watching(rat, first) = start.stage else return true
  var session = start, beat = Beat.rest, shown = List<Episode>()
  for move in moves {
    invariant session.stage is :watching(same, seen)
      and same == rat
      and first <= seen
      and shown == rat.episodes[first..seen]

    beat = if move == :tick { beat.advance(edit session) } else { :rest }
    if beat.on_show(session) is some(episode) { shown.push(episode) }
  }

  session.stage is :watching(_, seen) and shown == rat.episodes[first..seen]
}
