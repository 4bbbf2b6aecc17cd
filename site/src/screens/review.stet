// The screen on which a rat's episodes sort themselves, and a rating meets the truth.
import icons { Icon }
import ../art/cast { character_for }
import ../charts/figures { Figures }
import ../charts/sorting { Sorting }
import ../rules/session { rats_per_session }
import ../rules/suspects { Verdict }
import ../sitting
import ../words

pub view Review(verdicts: List<Verdict>) {
  var is_sorted = false
  var is_revealed = false

  // The answer waits for the cards, so a double click on the rating's button can't skip it either.
  task sort_cards {
    await sleep(1300ms)
    @is_sorted = true
    await sleep(1200ms)
    @is_revealed = true
  }

  turn = verdicts.size - 1
  verdict = verdicts.last() else return

  <div class="bench">
    <figure class="sheet">
      <Sorting rat={verdict.rat} is_sorted={@is_sorted}/>
      <figcaption class.unready={not @is_revealed}>
        <div class="segmented" role="group" aria-label="Arrange the cards">
          <button aria-pressed={not @is_sorted} on.click={@is_sorted = false}>
            "As you saw them"
          </button>
          <button aria-pressed={@is_sorted} on.click={@is_sorted = true}>"In piles"</button>
        </div>
        <span class.unready={not @is_sorted}>"Each yellow bar is the chance of a treat."</span>
      </figcaption>
    </figure>
    <section class="panel">
      <p class="eyebrow">"Rat {turn + 1} of {rats_per_session}"</p>
      if @is_revealed {
        <Outcome turn={turn} verdict={verdict}/>
      } else {
        <h1>"Sorting what you saw…"</h1>
      }
    </section>
  </div>
}

view Outcome(turn: Int, verdict: Verdict) {
  piles = verdict.rat.piles

  <h1 tabindex="-1" autofocus>
    "{character_for(turn).title}'s bell {words.finding(verdict.rat.effect())}."
  </h1>
  <p class="lead rates">
    "A treat followed {piles.bell_treat} of {piles.rings()} rings ({piles.bell_rate()}%), and "
    "{piles.silence_treat} of {piles.silences()} silences ({piles.silence_rate()}%)."
  </p>
  <Figures verdict={verdict}/>
  <p class="appraisal">{words.appraisal(verdict.rating, piles)}</p>
  <button class="primary large" on.click={sitting.move_on()}>
    if turn + 1 < rats_per_session { "Next rat" } else { "See your report" }
    <Icon name={icons.arrow_right}/>
  </button>
}
