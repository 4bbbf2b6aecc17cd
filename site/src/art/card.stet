// An episode as a card, with the bell or the silence above and the treat or the empty dish below.
import ../rules/piles { Episode }
import ./props { Bell, Cheese }

pub const card_width = 52
pub const card_height = 62

pub view Card(episode: Episode) {
  <g>
    <path
      d="M0 31V8a8 8 0 0 1 8-8h36a8 8 0 0 1 8 8v23Z"
      fill={if episode.has_bell { "#e8764a" } else { "#7d95a3" }}
    />
    <path
      d="M0 31v23a8 8 0 0 0 8 8h36a8 8 0 0 0 8-8V31Z"
      fill={if episode.has_treat { "#7a4e12" } else { "#dbe3e4" }}
    />
    if episode.has_bell {
      <g class="rung" transform="translate(26 4.5) scale(0.27)"><Bell color="#fff6ec"/></g>
    } else {
      <path d="M16 16h0M26 16h0M36 16h0" stroke="#f1f6f7" stroke-width="5" stroke-linecap="round"/>
    }
    if episode.has_treat {
      <g class="fed" transform="translate(26 57) scale(0.6)"><Cheese/></g>
    } else {
      <path
        d="M11 44l4 8h22l4-8"
        fill="none"
        stroke="#7d95a3"
        stroke-width="3"
        stroke-linejoin="round"
        stroke-linecap="round"
      />
    }
  </g>
}
