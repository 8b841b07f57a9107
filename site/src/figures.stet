// The figures on top of the box. The origin is where the rod comes through the lid. `lift` is how
// far the rod has risen and `travel` is the most that it does, both in the picture's units.
import ./design { Toy }

// The rod's top is this far above the lid when it's at its lowest.
pub const rod_height = 48.0

const full_swing = 38.0

// A lever is pivoted as far from the rod as it takes for the whole travel to give a full swing.
fn arm_for(travel: F64) -> F64 { max(travel, 20.0) / full_swing.to_radians().tan() }
fn swing(lift: F64, travel: F64) -> F64 { lift.atan2(arm_for(travel)).to_degrees() }

// How far to the right of its rod the middle of a figure is, with the scenery that it needs.
pub fn middle(toy: Toy, travel: F64) -> F64 {
  match toy {
    :bird => arm_for(travel) + 8.0
    :rabbit => 38.0
    :boat => 0.0
    :hammer => arm_for(travel) - 70.0
  }
}

pub view Figure(toy: Toy, lift: F64, travel: F64) {
  <g class="{toy.name}" transform="translate(0 {-rod_height})">
    match toy {
      :bird => <Bird lift={lift} travel={travel}/>
      :rabbit => <Rabbit lift={lift}/>
      :boat => <Boat lift={lift}/>
      :hammer => <Hammer lift={lift} travel={travel}/>
    }
  </g>
}

view Bird(lift: F64, travel: F64) {
  <g transform="translate({arm_for(travel)} 0)">
    <path class="seed" d="M 76 34 Q 94 20 112 34 Z"/>
    <path class="blue" d="M 70 33 H 118 Q 115 48 104 48 H 84 Q 73 48 70 33 Z"/>
    <g class="mover" transform="rotate({swing(lift, travel)})">
      <path class="red" d="M 34 -62 a 8 8 0 1 1 14 -6 a 8 8 0 1 1 14 4 a 7 7 0 1 1 6 12 Z"/>
      <path class="yellow" d="M 70 -46 L 93 -33 L 68 -30 Z"/>
      <path class="green" d="M -60 -4 Q -98 -18 -102 -52 Q -74 -48 -52 -26 Z"/>
      <path class="red" d="M -56 -14 Q -84 -40 -76 -72 Q -52 -56 -40 -28 Z"/>
      <path
        class="white"
        d="M -66 0 Q -72 -22 -60 -40 Q -24 -24 14 -42 Q 30 -68 52 -65 Q 76 -60 73 -34 Q 68 -16 50 -4 Q 28 16 0 13 Q -14 10 -22 0 Z"
      />
      <path class="yellow" d="M -38 -20 Q 0 -34 24 -26 Q 34 -12 14 -7 Q -16 -2 -38 -20 Z"/>
      <circle class="ink" cx="56" cy="-45" r="3.2"/>
    </g>
    <Post/>
  </g>
}

view Rabbit(lift: F64) {
  <g class="mover" transform="translate(0 {-lift})">
    <circle class="white" cx="-47" cy="6" r="10"/>
    <path class="fur" d="M 32 -30 Q 26 -62 36 -72 Q 50 -56 44 -28 Z"/>
    <path
      class="fur"
      d="M -42 14 Q -48 -26 -8 -26 Q 10 -26 22 -18 Q 28 -38 46 -34 Q 66 -28 68 -12 Q 62 0 42 2 L 38 18 Q 52 18 50 27 H -28 Q -40 26 -42 14 Z"
    />
    <path class="pink" d="M 32 -28 Q 8 -46 8 -64 Q 32 -58 40 -30 Z"/>
    <path class="fur" d="M -28 27 Q -36 -4 -12 -4 Q 6 -2 2 18 Q 20 17 19 27 Z"/>
    <circle class="ink" cx="51" cy="-19" r="2.8"/>
    <circle class="pink" cx="67" cy="-13" r="2.6"/>
  </g>
  <path
    class="green"
    d="M 112 24 Q 96 8 100 -4 Q 110 4 112 14 Q 112 -4 120 -10 Q 124 4 118 16 Q 126 4 136 4 Q 132 18 120 24 Z"
  />
  <path class="carrot" d="M 104 28 Q 116 16 128 28 L 124 48 H 108 Z"/>
  <path class="green" d="M -150 48 l 4 -22 l 8 14 l 7 -24 l 7 24 l 9 -14 l 3 22 Z"/>
  <path class="green" d="M -26 48 l 2 -16 l 9 8 l 6 -12 l 9 10 l 9 -11 l 5 13 l 10 -8 l 2 16 Z"/>
}

view Boat(lift: F64) {
  <path class="deep" d="M -170 48 V 8 {"q 21 18 42.5 0 ".repeat(8)} V 48 Z"/>
  <g class="mover" transform="translate(0 {-lift})">
    <path class="walnut" d="M -2 -4 V -74 H 2 V -4 Z"/>
    <path class="white" d="M -6 -70 Q -22 -34 -50 -13 H -6 Z"/>
    <path class="yellow" d="M 6 -62 Q 34 -44 46 -13 H 6 Z"/>
    <path class="red" d="M 2 -75 L 20 -71 L 2 -66 Z"/>
    <path class="red" d="M -62 -6 H 68 Q 56 26 34 28 H -42 Q -58 20 -62 -6 Z"/>
    for x in [-28, 0, 28] { <circle class="white" cx={x} cy="7" r="4"/> }
  </g>
  <path class="blue" d="M -180 48 V 20 {"q 22.5 20 45 0 ".repeat(8)} V 48 Z"/>
}

view Hammer(lift: F64, travel: F64) {
  <g transform="translate({arm_for(travel)} 0)">
    <path
      class="steel"
      d="M -168 16 H -100 V 26 Q -114 28 -112 38 L -102 48 H -146 L -136 38 Q -134 28 -148 27 Q -162 25 -168 16 Z"
    />
    <g class="mover" transform="rotate({swing(lift, travel)})">
      <rect class="yellow" x="-124" y="-10" width="152" height="10" rx="4"/>
      <rect class="red" x="-138" y="-26" width="30" height="42" rx="4"/>
    </g>
    <Post/>
  </g>
}

view Post() {
  <path class="walnut" d="M -6 0 a 6 6 0 0 1 12 0 V 41 L 16 48 H -16 L -6 41 Z"/>
  <circle class="yellow" r="2.5"/>
}
