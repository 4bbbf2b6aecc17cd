// The screen that compares a rating with the truth.
import icons { Icon }
import ../art/cast { character_for }
import ../rules/session { rats_per_session }
import ../rules/suspects { Verdict }
import ../sitting
import ../words

pub view Review(verdicts: List<Verdict>) {
  turn = verdicts.size - 1
  verdict = verdicts.last() else return

  <section class="panel">
    <p class="eyebrow">"Rat {turn + 1} of {rats_per_session}"</p>
    <Outcome turn={turn} verdict={verdict}/>
  </section>
}

view Outcome(turn: Int, verdict: Verdict) {
  piles = verdict.rat.piles

  <h1>"{character_for(turn).title}'s bell {words.finding(verdict.rat.effect())}."</h1>
  <p class="lead rates">
    "A treat followed {piles.bell_treat} of {piles.rings()} rings ({piles.bell_rate()}%), and "
    "{piles.silence_treat} of {piles.silences()} silences ({piles.silence_rate()}%)."
  </p>
  <dl class="figures">
    <div class="you"><dt>"You said"</dt><dd>{words.signed(verdict.rating)}</dd></div>
    <div class="truth"><dt>"True effect"</dt><dd>{words.signed(verdict.rat.effect())}</dd></div>
  </dl>
  <p class="appraisal">{words.appraisal(verdict.rating, piles)}</p>
  <button class="primary large" autofocus on.click={sitting.move_on()}>
    if turn + 1 < rats_per_session { "Next rat" } else { "See your report" }
    <Icon name={icons.arrow_right}/>
  </button>
}
