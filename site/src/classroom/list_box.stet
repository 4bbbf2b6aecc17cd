// The box that a teacher pastes or types the list into.
import ../register

// A browser's spelling checker may send what's typed away, and its autofill may keep it.
pub view ListBox(text: Str) {
  <div class="box">
    <textarea
      aria-label="Names and links"
      placeholder="Name and link"
      wrap="off"
      spellcheck="false"
      autocomplete="off"
      translate="no"
      value={text}
      on.input={register.set_text(value)}
    ></textarea>
    <small class="muted">"The list stays in this tab, and goes when you close it."</small>
  </div>
}
