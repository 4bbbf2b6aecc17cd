// The evidence for the diagnosis: what each habit would have said, against what the player did.
import ../art/cast { character_for }
import ../rules/habits { Habit }
import ../rules/piles { Effect }
import ../rules/suspects { Verdict, slack }
import ../words

const rat_step = 48
const margin = 34

pub view Lineup(verdicts: List<Verdict>) {
  <section class="lineup">
    <h2>"Seven ways to judge a bell"</h2>
    <p class="lead">
      "Each bar is what someone with that habit would say about a rat, from cautious to bold. "
      <b class="you">"The dots are your answers."</b>
      " A habit is ruled out when it misses them by {slack} points more than the closest one does."
    </p>
    <div class="habits">
      for habit in suspects.ranked(verdicts) { <HabitCard habit={habit} verdicts={verdicts}/> }
    </div>
  </section>
}

view HabitCard(habit: Habit, verdicts: List<Verdict>) {
  is_standing = suspects.still_fits(habit, verdicts)
  fits = is_standing and suspects.is_explained(verdicts)

  <article class="sheet {habit.name}" class.fits={fits}>
    <header>
      <h3>{habit.title}</h3>
      <span class="standing">
        if fits { "Fits" } else if is_standing { "Poor fit" } else { "Ruled out" }
      </span>
    </header>
    <p class="question">"“{habit.question}”"</p>
    <Chart habit={habit} verdicts={verdicts}/>
    <p class="missed">
      "Missed by {suspects.total_miss(habit, verdicts).with_noun("point", "points")} in all"
    </p>
  </article>
}

view Chart(habit: Habit, verdicts: List<Verdict>) {
  width = margin + verdicts.size * rat_step

  <svg viewBox="0 0 {width} 166" role="img" aria-label={describe(habit, verdicts)}>
    for level in [100, 0, -100] {
      <line
        class="grid"
        class.zero={level == 0}
        x1={margin}
        x2={width}
        y1={y_of(level)}
        y2={y_of(level)}
      />
      <text x={margin - 4} y={y_of(level) + 4.0} text-anchor="end">{words.signed(level)}</text>
    }
    for turn, verdict in verdicts key turn {
      band = habit.band(verdict.rat.piles)
      <g transform="translate({margin + turn * rat_step + rat_step / 2} 0)">
        <line
          class="miss"
          y1={y_of(verdict.rating)}
          y2={y_of(verdict.rating.clamp(band.low, band.high))}
        />
        // The bar has a little extra at each end, so that a band of no height still shows.
        <rect
          class="band"
          x="-11"
          width="22"
          rx="2"
          y={y_of(band.high) - 2.0}
          height={y_of(band.low) - y_of(band.high) + 4.0}
        />
        <circle class="answer" cy={y_of(verdict.rating)} r="5"/>
        <text y="162" text-anchor="middle">{character_for(turn).title}</text>
      </g>
    }
  </svg>
}

fn y_of(rating: Effect) -> F64 { 74.0 - F64(rating) * 0.65 }

fn describe(habit: Habit, verdicts: [Verdict]) -> Text {
  List
    .filled_by(verdicts.size, turn => {
      band = habit.band(verdicts[turn].rat.piles)
      range = "{words.signed(band.low)} to {words.signed(band.high)}"
      "{character_for(turn).title}: {range}, and you said {words.signed(verdicts[turn].rating)}."
    })
    .join(" ")
}
