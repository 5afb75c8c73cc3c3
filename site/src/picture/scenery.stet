// The parts of the theater that don't depend on the scores.

// The stage ends here, and the floor where the crowd stands begins.
pub const floor_top = 232.0

pub view Stage(width: F64) {
  <defs>
    <pattern id="canvas" width="48" height="10" patternUnits="userSpaceOnUse">
      <rect width="48" height="10" fill="#1f4a4f"/>
      <rect width="24" height="10" fill="#245459"/>
    </pattern>
    <radialGradient id="limelight" cy="1" r="0.9">
      <stop offset="0" stop-color="#ffe9a8" stop-opacity="0.85"/>
      <stop offset="1" stop-color="#ffe9a8" stop-opacity="0"/>
    </radialGradient>
  </defs>
  <rect width={width} height="180" fill="url(#canvas)"/>
  <rect class="boards" y="176" width={width} height="36"/>
  <path class="planks" d="M0 176H{width}M0 186H{width}M0 198H{width}"/>
  <rect width={width} height="212" fill="url(#limelight)"/>
  <rect class="apron" y="212" width={width} height={floor_top - 212.0}/>
  <path class="footlights" d="M20 222H{width}"/>
}

pub view Curtains(width: F64) {
  <Drape/>
  <g transform="translate({width} 0) scale(-1 1)"><Drape/></g>
  <path class="curtain" d="M0 -2V8{"q20 16 40 0".repeat(24)}V-2Z"/>
}

view Drape() {
  <path class="curtain" d="M-2 0H74Q64 96 20 138Q34 170 34 212H-2Z"/>
  <path
    class="folds"
    d="M54 10Q48 90 14 134M34 10Q32 86 9 132M15 10Q16 80 4 130M13 146Q21 176 21 210M6 146Q9 176 9 210"
  />
  <path class="rope" d="M0 143Q12 144 21 137"/>
}

// The proprietor, who has one hand on his hook and holds up a bottle with the other.
pub view Doctor(is_leaving: Bool) {
  <g class="doctor" class.leaving={is_leaving}>
    <path class="hook" d="M-36 0V-112A11 11 0 1 0-58-112"/>
    <path class="limbs" d="M-8-34V-3H-18M8-34V-3H18"/>
    <path class="sleeves" d="M-14-72L-26-56L-35-62M14-72L31-68L40-84"/>
    <path fill="#5b2d73" d="M-23-20Q-26-82 0-82Q26-82 23-20L10-33H-10Z"/>
    <path fill="#f0bd4f" d="M-9-80H9L12-38L0-32L-12-38Z"/>
    <path class="dots" d="M0-64v.1M0-54v.1M0-44v.1"/>
    <circle cy="-96" r="17" fill="#f3c49b"/>
    <path fill="#b3282d" d="M-9-83L9-73V-83L-9-73Z"/>
    <path fill="#261a2b" d="M-24-106H24V-110H15L18-140H-18L-15-110H-24Z"/>
    <path fill="#b3282d" d="M-15-110H15L16-118H-16Z"/>
    <path class="dots" d="M-6-99v.1M7-99v.1"/>
    <circle cx="7" cy="-99" r="5" fill="#ffffff55"/>
    <path fill="white" d="M-6-89H7Q0-79-6-89Z"/>
    <path
      fill="#33211a"
      d="M0-93Q-9-94-14-91Q-20-90-21-96Q-22-84-10-87Q-3-88 0-91Q3-88 10-87Q22-84 21-96Q20-90 14-91Q9-94 0-93Z"
    />
    <path fill="#62b36f" d="M39-118H45V-110Q51-108 51-102V-86H33V-102Q33-108 39-110Z"/>
    <path fill="#fbf1d8" d="M36-102H48V-92H36ZM39-122H45V-118H39Z"/>
    <circle cx="40" cy="-85" r="4.5" fill="white"/>
    <circle cx="-36" cy="-62" r="4.5" fill="white"/>
  </g>
}

// A sign that hangs over the stage. Its lettering shrinks if it would be wider than `room`.
pub view Sign(text: Str, x: F64, room: F64, ...g) {
  live letters = F64(text.char_count())
  live size = min(21.0, (room - 30.0) / (0.64 * @letters))
  live half = 0.32 * @size * @letters + 15.0

  <g class="sign" transform="translate({x} 42)" ...>
    <path class="strings" d="M{14.0 - @half} -42V-16M{@half - 14.0} -42V-16"/>
    <rect x={-@half} y="-17" width={2.0 * @half} height="34" rx="5"/>
    <text font-size={@size}>{text}</text>
  </g>
}

// The second round, while the class isn't allowed to see it.
pub view Envelope(round: Str, x: F64, y: F64) {
  live label = "{round}: no peeking"

  <g class="envelope" transform="translate({x} {y}) rotate(-1.5)">
    <rect x="-135" y="-34" width="270" height="68" rx="4"/>
    <path d="M-133-33L0-9L133-33"/>
    <circle cy="-11" r="12"/>
    <text y="17" font-size={min(16.0, 420.0 / F64(@label.char_count()))}>{@label}</text>
  </g>
}
