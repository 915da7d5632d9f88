// The park behind the band.

// Where each tree stands, and its size.
const trees = [
  (30, 1.2), (150, 0.8), (330, 0.6), (560, 0.5), (850, 0.65), (1050, 0.85), (1175, 1.25),
]

pub view Park(is_windy: Bool) {
  <svg
    viewBox="0 0 1200 200"
    preserveAspectRatio="xMidYMax slice"
    aria-hidden="true"
    class.windy={is_windy}
  >
    <circle class="sun" cx="960" cy="70" r="24"/>
    <path class="cloud" d="M210 72h80M235 60h35M690 62h70M715 52h25M930 88h90"/>
    <path class="far-hill" d="M0 140q200-55 420-10t400-8t380 0v80H0z"/>
    <path class="near-hill" d="M0 165q300-35 600-5t600-10v50H0z"/>
    for i, (x, size) in trees key i {
      <g transform="translate({x} 168) scale({size})">
        <g class="tree">
          <path class="trunk" d="M-5 0l2-50h6l2 50z"/>
          <circle cx="-22" cy="-55" r="23"/>
          <circle cx="22" cy="-57" r="25"/>
          <circle cy="-80" r="28"/>
        </g>
      </g>
    }
    if is_windy {
      for i in 0..6 {
        <path
          class="leaf"
          d="M-20 {50 + i * 37 % 100}q7-8 15-2q-7 8-15 2z"
          style.animation-delay="{i * -1700}ms"
        />
      }
    }
  </svg>
}
