// Sets the generous, useless bell beside the stingy one that worked.
import ../art/cast { Portrait, character_for }
import ../charts/figures { Figures }
import ../charts/sorting { Sorting }
import ../rules/casting { stingy_turn, useless_turn }
import ../rules/session { Session }
import ../rules/suspects { Verdict }
import ../words

pub view Faith(session: Session) {
  (useless, stingy) = (useless_turn(session.seed), stingy_turn(session.seed))
  (fake, real) = (session.verdicts[useless], session.verdicts[stingy])

  <section class="faith">
    <h2>{words.faith(fake.rating, real.rating)}</h2>
    <p class="lead">
      "{character_for(useless).title}'s bell was followed by {fake.rat.piles.bell_treat} treats, and "
      "made no difference at all. {character_for(stingy).title}'s was followed by only "
      "{real.rat.piles.bell_treat}, and raised the chance from {real.rat.piles.silence_rate()}% to "
      "{real.rat.piles.bell_rate()}%."
    </p>
    <div class="pair">
      <Exhibit title="Generous, but useless" turn={useless} verdict={fake}/>
      <Exhibit title="Stingy, but it works" turn={stingy} verdict={real}/>
    </div>
  </section>
}

view Exhibit(title: Str, turn: Int, verdict: Verdict) {
  <article class="sheet">
    <header>
      <div class="face"><Portrait character={character_for(turn)}/></div>
      <h3>{title}</h3>
      <Figures verdict={verdict}/>
    </header>
    <Sorting rat={verdict.rat} is_sorted={true}/>
  </article>
}
