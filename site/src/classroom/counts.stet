// How many of the class were told each thing about a pile, and were given each habit.
import ../art/card { Card, card_height, card_width }
import ../rules/habits { Habit, Pull }
import ../rules/piles { Episode }
import ../rules/summary { Summary }
import ../rules/tally
import ../words

const findings: List<Pull?> = [:raises, :lowers, :ignored, none]

pub view PileCounts(reports: List<Summary>) {
  <section class="pile-counts">
    <h2>"The piles that moved them"</h2>
    <p class="lead">
      "How many were told each thing. This supposes that they have one of the seven habits below."
    </p>
    <div class="piles">
      for pile in Episode.all {
        <article class="sheet">
          <header>
            <svg viewBox="0 0 {card_width} {card_height}" aria-hidden="true">
              <Card episode={pile}/>
            </svg>
            <h3>{pile.label}</h3>
          </header>
          <ul>
            for place, found in findings key place {
              count = tally.with_pull(reports, pile, found)
              <li>
                <span>{words.pull_label(found)}</span>
                <Bar solid={count} out_of={reports.size}/>
                <span class="count"><b>"{count}"</b></span>
              </li>
            }
          </ul>
        </article>
      }
    </div>
  </section>
}

pub view HabitCounts(reports: List<Summary>) {
  <section class="habit-counts">
    <h2>"How they judge a bell"</h2>
    <p class="lead">"How many were given each habit, alone or among others that fit too."</p>
    <div class="sheet">
      <ul class="given">
        for habit in Habit.all {
          (alone, among) =
            (tally.given_alone(reports, habit), tally.given_among_others(reports, habit))
          <li>
            <h3>{habit.title}</h3>
            <Bar solid={alone} pale={among} out_of={reports.size}/>
            <span class="count"><b>"{alone}"</b>" alone"</span>
            <span class="count"><b>"{among}"</b>" among others"</span>
          </li>
        }
      </ul>
      <footer>
        <p><b>"{tally.given_several(reports)}"</b>" given several habits"</p>
        <p><b>"{tally.given_none(reports)}"</b>" given none"</p>
      </footer>
    </div>
  </section>
}

// The whole class would fill it. Its figures are beside it.
view Bar(solid: Int, pale: Int = 0, out_of: Int) {
  <div class="bar" aria-hidden="true">
    <i class="solid" style.width="{100.0 * F64(solid) / F64(out_of)}%"></i>
    <i class="pale" style.width="{100.0 * F64(pale) / F64(out_of)}%"></i>
  </div>
}
