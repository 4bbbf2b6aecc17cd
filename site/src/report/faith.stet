// Sets the generous, useless bell beside the stingy one that worked.
import ../art/cast { Portrait, character_for }
import ../charts/figures { Figures }
import ../charts/sorting { Sorting }
import ../rules/casting
import ../rules/session { Session }
import ../rules/suspects { Verdict }
import ../words

pub view Faith(session: Session) {
  useless_turn = casting.useless_turn(session.seed)
  stingy_turn = casting.stingy_turn(session.seed)
  useless_verdict = session.verdicts[useless_turn]
  stingy_verdict = session.verdicts[stingy_turn]
  (useless_piles, stingy_piles) = (useless_verdict.rat.piles, stingy_verdict.rat.piles)

  <section class="faith">
    <h2>{words.faith(useless_verdict.rating, stingy_verdict.rating)}</h2>
    <p class="lead">
      "{character_for(useless_turn).title}'s bell was followed by {useless_piles.bell_treat} treats, "
      "and made no difference at all. {character_for(stingy_turn).title}'s was followed by only "
      "{stingy_piles.bell_treat}, and raised the chance from {stingy_piles.silence_rate()}% to "
      "{stingy_piles.bell_rate()}%."
    </p>
    <div class="pair">
      <Exhibit title="Generous, but useless" turn={useless_turn} verdict={useless_verdict}/>
      <Exhibit title="Stingy, but it works" turn={stingy_turn} verdict={stingy_verdict}/>
    </div>
  </section>
}

view Exhibit(title: Str, turn: Int, verdict: Verdict) {
  <article class="sheet">
    <header>
      <div class="face"><Portrait character={character_for(turn)}/></div>
      <h3>{title}</h3>
      <Figures verdict={verdict}/>
    </header>
    <Sorting rat={verdict.rat} is_sorted={true}/>
  </article>
}
