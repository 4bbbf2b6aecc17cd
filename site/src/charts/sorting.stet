// A rat's episodes as cards, which slide between the order that they came in and four piles.
import ../art/card { Card, card_height, card_width }
import ../rules/layout { columns }
import ../rules/piles { Episode, Percent, Piles }
import ../rules/rat { Rat }
import ../words

const column_step = card_width + 6
const row_step = card_height + 6

// The aisle runs between the treats and the rest, and the rate bars between rings and silences.
const aisle = 22
const bar_height = 30
const bars_height = 2 * bar_height + 20
const label_height = 38

const width = columns * column_step - 6 + aisle
const height = 2 * label_height + 4 * row_step + bars_height

pub view Sorting(rat: Rat, is_sorted: Bool) {
  <svg
    class="sorting"
    class.sorted={is_sorted}
    viewBox="0 0 {width} {height}"
    role="img"
    aria-label={Episode.all.map(pile => "{pile.label}: {rat.piles.count(pile)}").join(". ")}
  >
    <g class="notes">
      for pile in Episode.all { <PileLabel pile={pile} count={rat.piles.count(pile)}/> }
      <Rates piles={rat.piles}/>
    </g>
    for index, episode in rat.episodes key index {
      (x, y) = position(rat, index, is_sorted)
      <g
        class="episode {episode.name}"
        style.translate="{x}px {y}px"
        style.transition-delay="{index * 16}ms"
      >
        <g class="turning" style.animation-delay="{index * 16}ms"><Card episode={episode}/></g>
      </g>
    }
  </svg>
}

fn position(rat: Rat, index: Int, is_sorted: Bool) -> (Int, Int) {
  episode = rat.episodes[index]
  (place, right, down) = if is_sorted {
    (
      layout.in_piles(rat, index),
      if episode.has_treat { 0 } else { aisle },
      if episode.has_bell { 0 } else { bars_height },
    )
  } else {
    (layout.in_order(index), aisle / 2, bars_height / 2)
  }

  (place.column * column_step + right, label_height + place.row * row_step + down)
}

view PileLabel(pile: Episode, count: Int) {
  <text
    class="pile-label"
    x={if pile.has_treat { 0 } else { width }}
    y={if pile.has_bell { 24 } else { height - 14 }}
    text-anchor={if pile.has_treat { "start" } else { "end" }}
  >
    "{pile.label}: "<tspan>"{count}"</tspan>
  </text>
}

// Each bar is as wide as its pile of treats, so the difference between them is the true effect.
view Rates(piles: Piles) {
  shorter = bar_width(min(piles.bell_rate(), piles.silence_rate()))
  longer = bar_width(max(piles.bell_rate(), piles.silence_rate()))

  <g transform="translate(0 {label_height + piles.rings() / columns * row_step + 5})">
    <RateBar rate={piles.bell_rate()} y={0}/>
    <RateBar rate={piles.silence_rate()} y={bar_height + 4}/>
    if piles.effect() == 0 {
      <path class="level" d="M{longer + 5} -2v{2 * bar_height + 8}"/>
      <text class="same" x={longer + 14} y={bar_height + 9}>"same"</text>
    } else {
      y = if piles.effect() > 0 { bar_height + 4 } else { 0 }
      <g class="difference">
        <rect x={shorter + 3} y={y} width={longer - shorter - 3} height={bar_height} rx="6"/>
        <text x={(shorter + longer + 3) / 2} y={y + 22}>{words.signed(piles.effect())}</text>
      </g>
    }
  </g>
}

view RateBar(rate: Percent, y: Int) {
  <g class="rate">
    <rect y={y} width={bar_width(rate)} height={bar_height} rx="6"/>
    <text x={bar_width(rate) - 5} y={y + 22}>"{rate}%"</text>
  </g>
}

fn bar_width(rate: Percent) -> Int { rate * columns / 100 * column_step - 6 }
