// The world, its edge, and the turtle that it rests on. The ground is at y = 0.
import ./stroll { edge_of_the_world }

// The land is drawn in this many tiles, which is enough to fill the widest window.
const tiles = 7
const tile_width = 200

pub view Land() {
  <g transform="translate({edge_of_the_world} 0)">
    <radialGradient id="sunset">
      <stop offset="0" stop-color="#ffc98a"/>
      <stop offset=".2" stop-color="#f58b84" stop-opacity=".85"/>
      <stop offset=".55" stop-color="#a04a9c" stop-opacity=".4"/>
      <stop offset="1" stop-color="#5a3290" stop-opacity="0"/>
    </radialGradient>
    <ellipse cx="-150" cy="-10" rx="300" ry="210" fill="url(#sunset)"/>
    <WorldTurtle/>
    <path class="soil" d="M-1400 0H-1L-2 7L-6 11L-7 17L-14 23H-1400Z"/>
    for i in 0..tiles {
      <g transform="translate({-i * tile_width} 0)"><Tile/></g>
    }
    <path class="roots" d="M-3 8q4 4 2 9t2 8M-7 16q2 4 -1 7t1 7"/>
    <path class="turf" d="M-1400 0H0Q3 1 1.6 4Q0 6 -2 3.6H-1400Z"/>
  </g>
}

view Tile() {
  <path class="far-hills" d="M-200 0Q-170 -46 -135 -27Q-105 -50 -72 -22Q-45 -22 -20 0Z"/>
  <path class="near-hills" d="M-230 0Q-185 -26 -140 -10Q-90 -30 -48 -9Q-28 -9 -8 0Z"/>
  for x in [-172, -104, -93] {
    <path class="near-hills" d="M{x} -12c-6 -6 -3 -14 0 -24c3 10 6 18 0 24Z"/>
  }
  <path class="stratum" d="M-214 13q25 4 50 0t50 0t50 0t50 0"/>
  for i in 0..9 {
    x = -9 - i * 22 - i * i % 7
    <ellipse class="pebble" cx={x - 9} cy={9 + i * 5 % 11} rx={1 + i % 2} ry="1"/>
    <path class="turf" d="M{x} 0l-1.4 -3l2 2l.6 -3.4l.8 3.4l1.8 -2l-1 3Z"/>
    <path class="turf" d="M{x - 14} 3.4q3 3.4 6 0q3 2.4 6 0Z"/>
  }
}

// It's turtles all the way down. More of this one comes into sight as the tower grows.
view WorldTurtle() {
  <g class="world-turtle">
    <g transform="translate(-14 -6) scale(.85)">
      <path
        class="hide"
        d="M-10 170Q34 150 38 92C40 40 110 26 138 60Q160 88 136 106Q122 118 100 120Q92 220 0 270Z"
      />
      <path class="wrinkles" d="M108 98Q128 104 143 90M52 140q18 12 38 10M40 162q16 14 38 14"/>
      <circle class="great-eye" cx="104" cy="62" r="11"/>
      <circle class="great-pupil" cx="101" cy="58" r="6.4"/>
    </g>
    <path class="hide" d="M-120 220H-30L-14 520H-130Z"/>
    <path class="great-shell" d="M-1400 22H-22Q22 70 26 232H-1400Z"/>
    for i in 0..2 * tiles {
      <path class="great-scute" d="M{-40 - i * 100} 34l22 80l-16 104h-72l-16 -104l22 -80Z"/>
    }
    <path class="great-rim" d="M-1400 236H22"/>
  </g>
}
