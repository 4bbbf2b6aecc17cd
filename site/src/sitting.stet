// Holds the session that's being played.
import ./rules/casting { Seed }
import ./rules/piles { Effect }
import ./rules/session { Session }

pub var session = Session(first_seed())

// Someone new meets the useless bell first, before any piles have put them on their guard.
fn first_seed() -> Seed { 2 * Random.below(500_000) }

pub fn see_episode() { @session.see_episode() }

pub fn rate(rating: Effect) {
  @session.rate(rating)
  Window.scroll("html", 0, 0)
}

pub fn move_on() {
  @session.move_on()
  Window.scroll("html", 0, 0)
}
