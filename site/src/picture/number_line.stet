import ./axis { Axis }

pub view NumberLine(axis: Axis, y: F64) {
  <g class="number-line" style.transform="translateY({y}px)">
    <path d="M16 0H{axis.width - 16.0}"/>
    for tick in axis.ticks() {
      <path d="M{tick.x} 0v5"/>
      <text x={tick.x} y="15">{tick.label}</text>
    }
  </g>
}
