// Plays sessions without the page, for tests that only need the result.
import ./casting { Seed }
import ./piles { Effect }
import ./session { Session }

// Watches the rat that's waiting, rates it, and moves on.
pub fn answer(edit session: Session, rating: Effect) {
  for _ in 0..40 { session.see_episode() }

  session.rate(rating)
  session.move_on()
}

pub fn play(seed: Seed, ratings: [Effect]) -> Session {
  var session = Session(seed)
  for rating in ratings { answer(edit session, rating) }

  session
}
