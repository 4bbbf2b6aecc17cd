// The rats' names and looks. These go by turn, so they say nothing about a bell.

pub table Character | title: Str | fur: Literal | shade: Literal | belly: Literal {
  pip               | "Pip"      | "#b9b3ae"    | "#968f8a"      | "#ece7e1"
  mabel             | "Mabel"    | "#f4eee4"    | "#d3c8b8"      | "#ffffff"
  otto              | "Otto"     | "#b08460"    | "#8c6545"      | "#ecd6b8"
  juniper           | "Juniper"  | "#8e9bb3"    | "#6f7c95"      | "#dde3ee"
  basil             | "Basil"    | "#dfae72"    | "#bd8a4f"      | "#fbecd2"
  clover            | "Clover"   | "#857a7d"    | "#665c60"      | "#d9ced0"
}

pub fn character_for(turn: Int) -> Character { Character.all[turn] }

// A head in profile, facing right, around the origin.
pub view Head(character: Character) {
  <g>
    <circle cx="12" cy="-47" r="21" fill={character.shade}/>
    <circle cx="13" cy="-47" r="13" fill="#d98f92"/>
    <rect x="50" y="16" width="8" height="14" rx="2" fill="#fff7df"/>
    <path
      d="M-42-8C-42-36-14-48 10-40 34-32 58-10 74 4 78 10 74 16 66 18 44 28 14 36-10 32-30 28-42 14-42-8Z"
      fill={character.fur}
    />
    <circle cx="-29" cy="-41" r="27" fill={character.fur}/>
    <circle cx="-29" cy="-41" r="18" fill="#f0a9a9"/>
    <ellipse cx="8" cy="10" rx="11" ry="7" fill="#f0a9a9" opacity="0.55"/>
    <circle cx="23" cy="-12" r="7" fill="#211a1d"/>
    <circle cx="25.5" cy="-14.5" r="2.3" fill="#fff"/>
    <circle cx="74" cy="7" r="7" fill="#e9838b"/>
    <g fill="none" stroke-linecap="round">
      <path d="M34 17q8 5 20 1" stroke="#211a1d" stroke-width="2" opacity="0.6"/>
      <path d="M57 4q10-22 28-28M58 9q16 16 36 18M55 11q6 20 20 31" stroke={character.belly}/>
    </g>
  </g>
}

pub view Portrait(character: Character) {
  <svg class="portrait" viewBox="-75 -95 170 170" aria-hidden="true">
    <circle cx="10" cy="-10" r="85" fill="#1d4347"/>
    <g transform="translate(2 4) scale(0.9)"><Head character={character}/></g>
  </svg>
}
