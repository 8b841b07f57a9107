// The figures on top of the box. The origin is where the rod comes through the lid. `lift` is how
// far the rod has risen and `travel` is the most that it does, both in the picture's units.

// The rod's top is this far above the lid when it's at its lowest.
pub const rod_height = 48.0

const full_swing = 38.0

// A lever is pivoted as far from the rod as it takes for the whole travel to give a full swing.
fn arm_for(travel: F64) -> F64 { max(travel, 20.0) / full_swing.to_radians().tan() }
fn swing(lift: F64, travel: F64) -> F64 { lift.atan2(arm_for(travel)).to_degrees() }

pub view Bird(lift: F64, travel: F64) {
  <g transform="translate({arm_for(travel)} {-rod_height})">
    <path class="seed" d="M 76 34 Q 94 20 112 34 Z"/>
    <path class="blue" d="M 70 33 H 118 Q 115 48 104 48 H 84 Q 73 48 70 33 Z"/>
    <g class="mover" transform="rotate({swing(lift, travel)})">
      <path class="red" d="M 34 -62 a 8 8 0 1 1 14 -6 a 8 8 0 1 1 14 4 a 7 7 0 1 1 6 12 Z"/>
      <path class="yellow" d="M 70 -46 L 93 -33 L 68 -30 Z"/>
      <path class="green" d="M -60 -4 Q -98 -18 -102 -52 Q -74 -48 -52 -26 Z"/>
      <path class="red" d="M -56 -14 Q -84 -40 -76 -72 Q -52 -56 -40 -28 Z"/>
      <path
        class="white"
        d="M -66 0 Q -72 -22 -60 -40 Q -24 -24 14 -42 Q 30 -68 52 -65 Q 76 -60 73 -34 Q 68 -16 50 -4 Q 28 16 0 13 Q -14 10 -22 0 Z"
      />
      <path class="yellow" d="M -38 -20 Q 0 -34 24 -26 Q 34 -12 14 -7 Q -16 -2 -38 -20 Z"/>
      <circle class="ink" cx="56" cy="-45" r="3.2"/>
    </g>
    <Post/>
  </g>
}

view Post() {
  <path class="walnut" d="M -6 0 a 6 6 0 0 1 12 0 V 41 L 16 48 H -16 L -6 41 Z"/>
  <circle class="yellow" r="2.5"/>
}
