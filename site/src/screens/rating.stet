// Asks for a rating, once a rat's episodes are over.
import ../art/cast { Character }
import ../rules/piles { Effect }
import ../words

// This isn't a form, since an Enter that was meant for Step would then give an answer.
pub view Rating(character: Character, on.rate: Effect) {
  var rating: Effect = 0
  var is_ready = false
  var was_touched_early = false

  // The button may come up where Pause was, under a finger that's already on its way.
  task wait_out_late_taps {
    await sleep(1s)
    @is_ready = true
  }

  // A tap only clicks when the finger lifts, which may be after the wait.
  fn lock_in(is_by_pointer: Bool) {
    if @is_ready and not (is_by_pointer and @was_touched_early) { on.rate(@rating) }
  }

  <h1>"Does {character.title}'s bell work?"</h1>
  <label for="rating">"How much does ringing raise or lower the chance of a treat?"</label>
  <div class="dial">
    <p class="reading">
      <strong>{words.signed(@rating)}</strong><span>{words.meaning(@rating)}</span>
    </p>
    <input
      id="rating"
      type="range"
      min="-100"
      max="100"
      step="5"
      autofocus
      aria-valuetext="{words.signed(@rating)}: {words.meaning(@rating)}"
      value={edit @rating}
    />
    <p class="ends">
      <span><b>"−100"</b>"turns always into never"</span>
      <span><b>"0"</b>"same chance either way"</span>
      <span><b>"+100"</b>"turns never into always"</span>
    </p>
  </div>

  // A button that was really disabled might not hear the finger land.
  <button
    class="primary large"
    aria-disabled={not @is_ready}
    on.pointerdown={@was_touched_early = not @is_ready}
    on.click={lock_in(event.click_count > 0)}
  >
    "Lock it in"
  </button>
}
