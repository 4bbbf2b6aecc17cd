// Holds the session that's being played, and keeps it across a reload.
import storage
import ./rules/beats { Beat }
import ./rules/casting
import ./rules/piles { Effect }
import ./rules/session { Session }

// Someone new meets the useless bell first, before any piles have put them on their guard.
var first_session = Session(2 * Random.below(casting.seed_count / 2))

// Each tab has its own session, so that no rat is ever half watched in one and rated in another.
live saved = storage.slot("session", @first_session, from_text: Session.from_saved, area: :tab)

pub live session = @saved.value

// Returns the next beat, and counts an episode if that beat is its outcome.
pub fn advance(beat: Beat) -> Beat { @saved.change(it => beat.advance(edit it)) }

pub fn rate(rating: Effect) {
  @saved.change(it => it.rate(rating))
  Window.scroll("html", 0, 0)
}

pub fn move_on() {
  @saved.change(it => it.move_on())
  Window.scroll("html", 0, 0)
}

// This time the useless bell may come first or second.
pub fn start_over() {
  other_seed = (@session.seed + 1 + Random.below(casting.seed_count - 1)) % casting.seed_count
  @saved.set(Session(other_seed))
  Window.scroll("html", 0, 0)
}
