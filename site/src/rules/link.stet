// Packs a finished session into a few characters, for a link to its report.
import crc
import ./casting { Seed }
import ./piles { Effect, Episode, episodes_per_rat }
import ./session { Session, rats_per_session }

// The code is a checksum, the seed and each rating, as in "e8b495e5.4812_55_-10_0_30_80_-45".
pub fn code_for(session: Session) -> Text {
  answers = "{session.seed}_{session.verdicts.map(verdict => "{verdict.rating}").join("_")}"
  counts =
    session.verdicts.flat_map(verdict => Episode.all.map(pile => "{verdict.rat.piles.count(pile)}"))
  "{crc.crc32(0, "{answers} {counts.join(" ")}").hex(8)}.{answers}"
}

// Refuses a code unless it gives the answers and the piles that it was made from.
pub fn replay(code: Str) -> Session? {
  // A report only shows for the very code that the page would hand to its player.
  claim if result is some(shown) { code_for(shown) == code }

  session = try play_answers(try code.cut('.').1)
  if code_for(session) == code { session } else { none }
}

// Plays the session again, so a link can only show rats that its answers would really have met.
fn play_answers(answers: Str) -> Session? {
  parts = answers.split('_').list()
  if parts.size != 1 + rats_per_session { return none }

  var session = Session(try Seed.of(try parts[0].to_int()))
  for part in parts[1..] {
    for _ in 0..episodes_per_rat { session.see_episode() }

    session.rate(try Effect.of(try part.to_int()))
    session.move_on()
  }

  session
}
