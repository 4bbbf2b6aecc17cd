// Asks for a rating, once a rat's episodes are over.
import ../art/cast { Character }
import ../rules/piles { Effect }
import ../words

// This isn't a form, since an Enter that was meant for Step would then give an answer.
pub view Rating(character: Character, on.rate: Effect) {
  var rating: Effect = 0

  <h1>"Does {character.title}'s bell work?"</h1>
  <label for="rating">"How much does ringing raise or lower the chance of a treat?"</label>
  <div class="dial">
    <p class="reading">
      <strong>{words.signed(@rating)}</strong><span>{words.meaning(@rating)}</span>
    </p>
    <input
      id="rating"
      type="range"
      min="-100"
      max="100"
      step="5"
      autofocus
      aria-valuetext="{words.signed(@rating)}: {words.meaning(@rating)}"
      value={edit @rating}
    />
    <p class="ends">
      <span><b>"−100"</b>"turns always into never"</span>
      <span><b>"0"</b>"same chance either way"</span>
      <span><b>"+100"</b>"turns never into always"</span>
    </p>
  </div>
  <button class="primary large" on.click={on.rate(@rating)}>"Lock it in"</button>
}
