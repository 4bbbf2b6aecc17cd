// Every pupil's rating of each opener, as heaps of dots along one scale.
import ../rules/dots { rating_under }
import ../rules/piles { Effect }
import ../rules/tally
import ../words

pub view DotChart(useless: List<Effect>, stingy: List<Effect>) {
  is_crowded = dots.dots_across(dots.heaps(useless) + dots.heaps(stingy)) > 1

  <figure class="sheet dot-chart" class.crowded={is_crowded}>
    <Bell title="Generous, but useless" is_useless={true} ratings={useless}/>
    <Bell title="Stingy, but it works" is_useless={false} ratings={stingy}/>
    <figcaption class="muted">"Each dot is one pupil's rating."</figcaption>
  </figure>
}

view Bell(title: Str, is_useless: Bool, ratings: List<Effect>) {
  heaps = dots.heaps(ratings)

  <div class={if is_useless { "useless" } else { "stingy" }}>
    <header>
      <h3>{title}</h3>
      <p class="median">
        "Median "<b class="you">{words.signed_halves(tally.median_in_halves(ratings))}</b>
      </p>
    </header>
    <div
      class="scale"
      style.--across="{dots.dots_across(heaps)}"
      role="img"
      aria-label={describe(heaps, is_useless)}
    >
      for heap, count in heaps key heap {
        rating = rating_under(heap)
        <div class="stop">
          if is_useless and rating == 0 { <span class="true-effect truth">"True effect"</span> }
          <div class="heap">
            for _ in 0..count { <i class="dot"></i> }
          </div>
          if rating % 50 == 0 { <span class="tick">{words.signed(rating)}</span> }
        </div>
      }
    </div>
  </div>
}

fn describe(heaps: [Int], is_useless: Bool) -> Text {
  var parts = List<Text>()
  for heap, count in heaps {
    if count > 0 {
      parts.push("{count} said {words.signed(rating_under(heap))}")
    }
  }

  "{words.listed(parts, "and")}.{if is_useless { " The true effect is 0." } else { "" }}"
}
