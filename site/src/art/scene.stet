// The box, with its bell, its jar of treats and its rat. Classes set the pose, and scene.css moves
// it.
import ../rules/beats { Pose }
import ./cast { Character, Head }
import ./props { Bell, Cheese }

pub view Scene(character: Character, pose: Pose) {
  live is_tugging = pose.rings == true and pose.is_fed is none

  <svg
    class="scene"
    class.ringing={pose.rings == true}
    class.tugging={@is_tugging}
    class.unfed={pose.is_fed == false}
    viewBox="0 0 640 420"
    role="img"
    aria-label="{character.title} the rat, between a bell and a jar of treats"
  >
    <Room/>
    <BellPull is_ringing={pose.rings == true}/>
    <Feeder is_fed={pose.is_fed == true}/>
    <Body character={character} is_tugging={@is_tugging}/>
    if pose.rings is some(rings) {
      <Caption
        x={190}
        is_lit={rings}
        color="#f08a5d"
        text={if rings { "Bell" } else { "Silence" }}
      />
    }
    if pose.is_fed is some(fed) {
      <Caption x={470} is_lit={fed} color="#f9cf58" text={if fed { "Treat" } else { "Nothing" }}/>
    }
  </svg>
}

view Room() {
  <defs>
    <radialGradient id="lamplight" cx="0.5" cy="0.55" r="0.7">
      <stop offset="0" stop-color="#35706e"/>
      <stop offset="1" stop-color="#143236"/>
    </radialGradient>
  </defs>
  <rect width="640" height="345" fill="url(#lamplight)"/>
  <g stroke="#fff" stroke-opacity="0.05" stroke-width="2">
    for column in 1..16 {
      <line x1={column * 40} x2={column * 40} y1="0" y2="320"/>
    }
    for row in 1..8 { <line x1="0" x2="640" y1={row * 40} y2={row * 40}/> }
  </g>
  <rect y="318" width="640" height="44" fill="#c99b66"/>
  <g stroke="#e8c690" stroke-width="3" stroke-linecap="round" fill="none">
    for straw in 0..22 {
      <path d="M{12 + straw * 29} {327 + straw * 11 % 27}q7 {straw % 3 * 4 - 6} 16 {straw % 5 - 2}"/>
    }
  </g>
  <rect y="360" width="640" height="60" fill="#3b2a22"/>
  <rect y="360" width="640" height="4" fill="#6b4a34"/>
}

view BellPull(is_ringing: Bool) {
  <g transform="translate(190 52)">
    <circle class="glow" cy="44" r="84" fill="#ffb48a"/>
    <path d="M0-52V2" stroke="#0f2326" stroke-width="6"/>
    <g class="cord" stroke="#ead9b5" stroke-width="4" fill="none">
      <path d="M0 50V184"/>
      <circle cy="195" r="11"/>
    </g>
    <g class="bell">
      <Bell color="#e8764a"/>
      <path
        d="M-17 44q0-20 11-26"
        stroke="#ffc7a8"
        stroke-width="5"
        stroke-linecap="round"
        fill="none"
      />
      <path d="M-36 61h72" stroke="#b5502c" stroke-width="3"/>
    </g>
    if is_ringing {
      <path
        class="peal"
        d="M-54 18q-14 24-4 46M-72 8q-20 34-5 66M54 18q14 24 4 46M72 8q20 34 5 66"
      />
    }
  </g>
}

view Feeder(is_fed: Bool) {
  <g transform="translate(470 0)">
    <path d="M-24 0v18M24 0v18" stroke="#0f2326" stroke-width="6"/>
    <rect x="-56" y="26" width="112" height="112" rx="26" fill="#cdeee9" fill-opacity="0.2"/>
    for (x, y, tilt) in [(-22, 96, -14), (20, 100, 18), (-24, 128, 6), (23, 131, -8), (0, 76, 8)]
        key x {
      <g transform="translate({x} {y}) rotate({tilt}) scale(0.7)"><Cheese/></g>
    }
    <path
      d="M-44 52v44"
      stroke="#fff"
      stroke-opacity="0.35"
      stroke-width="5"
      stroke-linecap="round"
    />
    <rect x="-42" y="16" width="84" height="14" rx="5" fill="#9fb4b3"/>
    <ellipse cy="344" rx="58" ry="8" fill="#000" opacity="0.18"/>
    <ellipse cy="320" rx="54" ry="10" fill="#aebfc0"/>
    if is_fed {
      <g class="treat"><g transform="translate(0 326) scale(1.15)"><Cheese/></g></g>
    }
    <path d="M-54 320q54 16 108 0l-9 20q-45 10-90 0Z" fill="#eef3f0"/>
    <path d="M-58 132h116l-24 32v40h-68v-40Z" fill="#9fb4b3"/>
    <rect x="-39" y="198" width="78" height="12" rx="4" fill="#74898a"/>
  </g>
}

view Body(character: Character, is_tugging: Bool) {
  <g transform="translate(296 344)">
    <ellipse rx="74" ry="9" fill="#000" opacity="0.18"/>
    <path class="tail" d="M-40-14C-100 8-150 8-190-6S-236-56-206-66"/>
    <g class="torso">
      <path
        d="M0-140C36-140 44-104 54-70 66-28 50 0 0 0S-66-28-54-70C-44-104-36-140 0-140Z"
        fill={character.fur}
      />
      <ellipse cx="8" cy="-50" rx="33" ry="44" fill={character.belly}/>
      <path d="M38-92Q50-70 32-60" stroke={character.shade} class="limb"/>
      <circle cx="28" cy="-58" r="8" fill="#f0a9a9"/>
      if is_tugging {
        <path d="M-28-90-80-104" stroke={character.shade} class="limb"/>
        <circle cx="-88" cy="-106" r="8" fill="#f0a9a9"/>
      } else {
        <path d="M-26-92Q-38-70-18-60" stroke={character.shade} class="limb"/>
        <circle cx="-13" cy="-58" r="8" fill="#f0a9a9"/>
      }
      <g transform="translate(4 -144)"><g class="head"><Head character={character}/></g></g>
    </g>
    <ellipse cx="-28" cy="-2" rx="21" ry="7" fill="#f0a9a9"/>
    <ellipse cx="34" cy="-2" rx="21" ry="7" fill="#f0a9a9"/>
  </g>
}

// All four captions are the same size, so that the page itself favors no kind of episode.
view Caption(x: Int, is_lit: Bool, color: Literal, text: Str) {
  <g class="caption" transform="translate({x} 392)">
    <rect
      x="-76"
      y="-20"
      width="152"
      height="40"
      rx="20"
      fill={if is_lit { color } else { "#c5d2d6" }}
    />
    <text y="8">{text}</text>
  </g>
}
