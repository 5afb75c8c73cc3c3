// One cartoon person. Figures are drawn with their feet at the origin.
import ./layout { Spot }

// A role gives a person the color of their coat, and a halo that shows in a tight crowd.
pub type Role = onlooker | patient | tied | untreated | best

pub type Mood = calm | ailing | glad | glum

const skin_colors: List<Literal> = [
  "#f7d2b0", "#b97a4e", "#eab98a", "#96603c", "#fbe0c8", "#d49c69",
]

const hair_colors: List<Literal> = ["#2c1e1a", "#9a4a1f", "#4d3322", "#d9a63e", "#8e8a86"]

const hairdos: List<Text> = [
  "M-12-36C-14-53 14-53 12-36Q7-45-3-43Q-9-42-12-36Z",
  "M-13-28C-19-56 19-56 13-28Q12-41 0-44Q-12-41-13-28Z",
  "M-12-37Q-11-47-4-48A5 5 0 1 1 4-48Q11-47 12-37Q0-48-12-37Z",
  "M-12-36A5 5 0 0 1-10-46A6 6 0 0 1 0-50A6 6 0 0 1 10-46A5 5 0 0 1 12-36Q0-49-12-36Z",
  "M-15-42H15V-44H10C10-56-10-56-10-44H-15Z",
  "M-12-38L-12-48L-7-46L-5-53L0-48L5-53L7-46L12-48L12-38Q0-47-12-38Z",
  "M-12-36A4 4 0 1 1-11-43Q0-56 11-43A4 4 0 1 1 12-36Q2-40 0-45Q-2-40-12-36Z",
]

const coat = "M-10-6Q-11-26 0-26Q11-26 10-6Z"

table mouth(mood: Mood) -> Str {
  :calm   => "M-3-30.5Q0-29 3-30.5"
  :ailing => "M0-32.5A2.4 2.8 0 1 0 .01-32.5Z"
  :glad   => "M-5-32H5Q4-27 0-27Q-4-27-5-32Z"
  :glum   => "M-3.5-28.5Q0-32.5 3.5-28.5"
}

// Puts its children at a spot, and glides to the next one.
pub view Placed(spot: Spot, children: view(), ...g) {
  <g
    class="placed"
    style.transform="translate({spot.x.round_to(2)}px, {spot.y.round_to(2)}px) scale({spot.scale.round_to(3)})"
    ...
  >
    children()
  </g>
}

// A person's looks follow from their id, so they're the same in both rounds.
pub view Figure(id: Size, role: Role, mood: Mood, is_faded: Bool) {
  <g
    class="figure role-{role.name} {mood.name}"
    class.faded={is_faded}
    style.animation-delay="{id * 737 % 3100}ms"
  >
    if role != :onlooker { <circle class="halo" cy="-36" r="16.5"/> }
    <path class="legs" d="M-4-7V-1H-7M4-7V-1H7"/>
    if mood == :glad { <path class="arms" d="M-8-19L-17-30M8-19L17-30"/> }
    <path class="coat" d={coat}/>
    <circle class="tinted" cy="-36" r="12" color={skin_colors[id % skin_colors.size]}/>
    <path class="tinted" d={hairdos[id % hairdos.size]} color={hair_colors[id % hair_colors.size]}/>
    <path class="eyes" d="M-4.5-37.5v1M4.5-37.5v1"/>
    <path class="mouth" d={mouth(mood)}/>
  </g>
}

// A hiccup that pops up now and then.
pub view Hic(id: Size) {
  <text class="hic" x="16" y="-56" style.animation-delay="{id * 1913 % 12400}ms">"hic!"</text>
}

// The gap that someone leaves in the crowd when they go up on the stage.
pub view Outline(role: Role) {
  <g class="outline role-{role.name}"><path d={coat}/><circle cy="-36" r="12"/></g>
}
