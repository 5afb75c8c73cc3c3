// The cures. Each is drawn to sit on a head whose top is at the origin.
import ../rules/cure { Cure }

pub view Prop(cure: Cure) {
  <g class="prop prop-{cure.name}" stroke="#33211a" stroke-linejoin="round" stroke-linecap="round">
    match cure {
      :sock => <Sock/>
      :pickle => <Pickle/>
      :duck => <Duck/>
      :teapot => <Teapot/>
    }
  </g>
}

// The mystery bottle. It looks the same whatever it holds.
pub view Flask() {
  <g class="prop prop-bottle" stroke="#33211a" stroke-linejoin="round" stroke-linecap="round">
    <path fill="#c9975a" d="M-2.5-24H2.5V-19H-2.5Z"/>
    <path fill="#5b2d73" d="M-3.5-20H3.5V-15Q9-14 9-9V3H-9V-9Q-9-14-3.5-15Z"/>
    <path
      fill="none"
      stroke="#f0bd4f"
      stroke-width="1.8"
      d="M-2.5-9C-2-13 5-11 1.5-7Q0-6 0-4.5M0-1v.1"
    />
  </g>
}

view Sock() {
  <path fill="#fffaf0" d="M-9 3L-8-14Q-8-22 0-22H13A5.5 5.5 0 0 1 13-11H7L9 3Z"/>
  <path fill="#d9383e" d="M-9 3V-1H8.5L9 3ZM-8.5-5V-8H7.5L8-5ZM12-22H13A5.5 5.5 0 0 1 13-11H12Z"/>
  <path fill="#d9383e" d="M-8-14Q-8-22 0-22Q0-14-8-14Z"/>
}

view Pickle() {
  <path fill="#ffd94a" d="M3-24L-5-14H0L-2-7L7-17H2Z"/>
  <path fill="#6ba843" d="M-13-12Q0-4 13-12A5 5 0 0 1 18-3Q0 9-18-3A5 5 0 0 1-13-12Z"/>
  <path stroke="#2f5c20" stroke-width="2" d="M-13-6v.1M-7-2v.1M-1-4v.1M5-1v.1M12-6v.1"/>
}

view Duck() {
  <path fill="#ffd94a" d="M-15-12Q-8-7 0-10H9Q16 3 0 3Q-15 3-15-12Z"/>
  <path fill="#f08022" d="M10-17L19-14.5L10-12Z"/>
  <circle fill="#ffd94a" cx="5" cy="-15.5" r="7"/>
  <path fill="none" d="M-8-5Q-3 2 3-4M4-20L9.5-18"/>
  <path stroke-width="2.2" d="M7-16v.1"/>
}

view Teapot() {
  <path fill="none" stroke-width="2" d="M-10-11C-21-15-20-1-10-2"/>
  <path fill="#9fd3ec" d="M10-8L16-16H20L12-1Z"/>
  <circle fill="#d9383e" cy="-18.5" r="2.8"/>
  <path fill="#9fd3ec" d="M-8 3C-17-5-10-16 0-16C10-16 17-5 8 3Z"/>
  <path fill="none" stroke="#d9383e" stroke-width="2.6" d="M-3.5-10V-6A3.5 3.5 0 0 0 3.5-6V-10"/>
}
