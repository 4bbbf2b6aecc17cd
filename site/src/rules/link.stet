// Packs a finished session into a few characters, for a link to its report.
import ./casting { Seed }
import ./piles { Effect, episodes_per_rat }
import ./session { Session, rats_per_session }

// The code is the seed and then each rating, as in "4812_55_-10_0_30_80_-45".
pub fn code_for(session: Session) -> Text {
  "{session.seed}_{session.verdicts.map(verdict => "{verdict.rating}").join("_")}"
}

// Plays the session again, so a link can only show rats that its answers would really have met.
pub fn replay(code: Str) -> Session? {
  parts = code.split('_').list()
  if parts.size != 1 + rats_per_session { return none }

  var session = Session(try Seed.of(try parts[0].to_int()))
  for part in parts[1..] {
    for _ in 0..episodes_per_rat { session.see_episode() }

    session.rate(try Effect.of(try part.to_int()))
    session.move_on()
  }

  session
}
