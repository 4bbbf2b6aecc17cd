// The top of the report: the habit that fits, and the piles that it heeds.
import ../art/card { Card }
import ../rules/habits { Habit }
import ../rules/piles { Episode, episodes_per_rat }
import ../rules/suspects { Verdict }
import ../words

table sketch(habit: Habit) -> Str {
  :collector    => "Every coincidence adds to your faith, and nothing takes it away. Lucky socks work like this."
  :bell_watcher => "You judge the rings fairly, but never check what happens without one. A cold gets better after any remedy."
  :forecaster   => "You give the chance of a treat after a ring, and never check what happens without one. To a Bell Watcher, half and half means “no effect”. To you it's worth up to +50, so even a harmful bell earns some faith."
  :treat_tracer => "You start from the treats and look back. Whatever the rat does most often then gets the credit."
  :optimist     => "When times are good, the bell gets the credit, even for treats that came in silence."
  :scorekeeper  => "You use all four piles, but add them up without comparing rates. That goes wrong when rings are common or rare."
  :experimenter => "You treat the silences as a control group. That's the only one of the seven habits that finds the true effect."
}

// Ways of judging that heed other piles than this habit does, and are known to pass for it.
table lookalike(habit: Habit) -> Str? {
  :optimist    => "Counting only the empty dishes gives the very same answers as an Optimist's."
  :scorekeeper => "Counting only the episodes that agree with the bell, or only the rest, gives the very same answers as a Scorekeeper's."
  else         => none
}

pub view Diagnosis(verdicts: List<Verdict>) {
  <section class="bench diagnosis">
    <div class="panel">
      <p class="eyebrow">"Your report"</p>
      if suspects.is_explained(verdicts) {
        <Habits fitting={suspects.fitting(verdicts)}/>
        <BlindSpot verdicts={verdicts}/>
      } else {
        <h1 tabindex="-1" autofocus>"No one habit explains your answers."</h1>
        <p class="lead">
          "Your ratings didn't follow any of the seven habits below closely enough to name one. "
          "You may have changed your method on the way, as people do once they've seen the piles."
        </p>
      }
    </div>
    <div class="sheet">
      <h2>"The piles that moved you"</h2>
      <ul class="attention">
        for pile in Episode.all { <Pile pile={pile} verdicts={verdicts}/> }
      </ul>
      if suspects.is_explained(verdicts) { <Doubt fitting={suspects.fitting(verdicts)}/> }
    </div>
  </section>
}

view Doubt(fitting: List<Habit>) {
  <p class="doubt">
    "This supposes that you have one of the seven habits below. If not, you may have gone by other piles."
    for habit in fitting {
      if lookalike(habit) is some(warning) { " {warning}" }
    }
  </p>
}

view Habits(fitting: List<Habit>) {
  <h1 tabindex="-1" autofocus>"You judge like {words.listed(fitting.map(with_article), "or")}."</h1>
  if fitting.size > 1 {
    <p>"Six rats couldn't tell these apart. The {fitting[0].title} is as close as any:"</p>
  }
  <blockquote>"“{fitting[0].question}”"</blockquote>
  <p class="lead">{sketch(fitting[0])}</p>
}

fn with_article(habit: Habit) -> Text {
  if habit is :optimist | :experimenter { "an {habit.title}" } else { "a {habit.title}" }
}

view BlindSpot(verdicts: List<Verdict>) {
  ignored = Episode.all.filter(pile => suspects.attention(pile, verdicts) == :ignored)

  if ignored.is_empty() { return }

  <p class="blind-spot">
    "You watched {verdicts.size * episodes_per_rat} episodes, and rated as if "
    <strong>"{ignored.sum(pile => total(pile, verdicts))} of them"</strong>
    " told you nothing."
  </p>
}

fn total(pile: Episode, verdicts: [Verdict]) -> Int {
  verdicts.sum(verdict => verdict.rat.piles.count(pile))
}

view Pile(pile: Episode, verdicts: List<Verdict>) {
  found = suspects.attention(pile, verdicts)
  proper = habits.pull(:experimenter, pile)

  <li class={found?.name else "unclear"}>
    <svg viewBox="-12 -6 76 76" aria-hidden="true">
      for tilt in [-13, 9, 0] {
        <g transform="rotate({tilt} 26 50)"><Card episode={pile}/></g>
      }
    </svg>
    <div>
      <h3>{pile.label}</h3>
      <p class="pull">{words.pull_label(found)}</p>
      <small>
        "{total(pile, verdicts)} episodes that "
        if proper == :raises { "should raise your faith" } else { "should lower your faith" }
      </small>
    </div>
  </li>
}
