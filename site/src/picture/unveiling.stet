// Reading the label. The bottle rattles, its wrapper tears off and its cork pops. Medicine goes off
// like a firework, and water turns out to have a goldfish in it.
import ../rules/bottle { Contents }
import ../rules/results { Comparison }
import ../words

const glass = "M-22-165H22V-112Q88-96 88-40V150Q88 170 68 170H-68Q-88 170-88 150V-40Q-88-96-22-112Z"
const liquid = "M-82-56Q-41-68 0-56T82-56L83 150Q83 165 68 165H-68Q-83 165-83 150Z"
const tear = "L8 172L-10 120L12 70L-9 15L11-40L-8-85L4-125Z"
const star = "M0-14L4-4L14 0L4 4L0 14L-4 4L-14 0L-4-4Z"

pub view Unveiling(contents: Contents, comparison: Comparison, width: F64) {
  <g class="unveiling holds-{contents.name}" transform="translate({width * 0.3} 470)">
    if contents == :real { <Firework/> }
    <g class="bottle">
      <path class="cork" d="M-17-160L-20-190H20L17-160Z"/>
      <path class="glass" d={glass}/>
      <path class="liquid" d={liquid}/>
      if contents == :water { <Goldfish/> }
      <rect class="label" x="-76" y="-30" width="152" height="112" rx="10"/>
      <text class="what" y="10">{contents.label}</text>
      <text class="small-print" y="52">
        if contents == :real { "medicine" } else { "from the pond" }
      </text>
      <g class="wrapper">
        <path class="left" d="M-28-125Q-94-102-94-40V174{tear}"/>
        <path class="right" d="M28-125Q94-102 94-40V174{tear}"/>
        <text y="30">"?"</text>
      </g>
    </g>
  </g>
  for i, (title, figure) in words.findings(comparison, contents) key i {
    <g
      class="finding"
      transform="translate({width * 0.74} {340 + 115 * i})"
      style.animation-delay="{1300 + 300 * i}ms"
    >
      <text class="title">{title}</text>
      <text class="figure" y="36">{figure}</text>
    </g>
  }
}

view Firework() {
  for i in 0..8 {
    <g transform="rotate({i * 26 - 91} 0 -112) translate(0 -212)">
      <path class="star" d={star}/>
    </g>
  }
}

view Goldfish() {
  <g transform="translate(0 124)">
    <g class="goldfish">
      <path d="M-14 0L-32-13V13ZM-18 0Q4-24 28 0Q4 24-18 0Z"/>
      <path stroke-width="5" d="M16-3v.1"/>
    </g>
  </g>
}
