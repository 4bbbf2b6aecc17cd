// The bell and the treat, which are drawn the same in the box and on the cards.

// It hangs from the origin, and is 80 wide and 84 high.
pub view Bell(color: Literal) {
  <g fill={color}>
    <circle cy="5" r="7"/>
    <circle cy="75" r="9"/>
    <path d="M0 8C-20 8-27 24-28 42-29 54-34 59-40 64v7h80v-7C34 59 29 54 28 42 27 24 20 8 0 8Z"/>
  </g>
}

// It stands on the origin, and is 56 wide and 38 high.
pub view Cheese() {
  <g>
    <path d="M-28-20 10-38Q25-34 28-24Z" fill="#ffe58a"/>
    <path d="M-28-20 28-24V-2L-28 0Z" fill="#f6bd2f"/>
    <g fill="#cf8d12">
      <circle cx="-15" cy="-10" r="4"/>
      <circle cx="3" cy="-14" r="3"/>
      <circle cx="16" cy="-10" r="5"/>
    </g>
  </g>
}
