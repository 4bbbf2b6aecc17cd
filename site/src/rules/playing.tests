// Plays sessions without the page, for tests that only need the result.
import ./casting { Seed }
import ./piles { Effect, Piles }
import ./session { Session }

// Watches the rat that's waiting, rates it, and moves on.
pub fn answer(edit session: Session, rating: Effect) {
  for _ in 0..40 { session.see_episode() }

  session.rate(rating)
  session.move_on()
}

pub fn play(seed: Seed, ratings: [Effect]) -> Session {
  var session = Session(seed)
  for rating in ratings { answer(edit session, rating) }

  session
}

// Plays to the end as someone whose answers go by a rule, which is given each turn and its piles.
pub fn play_by(seed: Seed, judge: fn(Int, Piles) -> Effect) -> Session {
  var session = Session(seed)
  while session.stage is :watching(rat, _) {
    answer(edit session, judge(session.turn(), rat.piles))
  }

  session
}
