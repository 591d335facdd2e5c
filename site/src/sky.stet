// What's overhead: the stars, the crane that lifts the tower, and the moon with its fishing rod.
import random

data Star { x: F64, y: F64, radius: F64 }

const stars = scatter_stars()

fn scatter_stars() -> List<Star> {
  var rng = random.new(7)
  List.filled_by(130, _ => {
    Star { x: 100.0 * rng.float(), y: 100.0 * rng.float(), radius: 0.5 + 1.3 * rng.float().powi(3) }
  })
}

// The stars are too far off to move with the camera, so they have a picture of their own.
pub view Starfield() {
  <svg class="starfield" aria-hidden="true">
    for i, star in stars key i { <circle cx="{star.x}%" cy="{star.y}%" r={star.radius}/> }
  </svg>
}

// The crane's feet are at `y`, and its rope hangs down to `hook`.
pub view Crane(y: F64, scale: F64, hook: F64) {
  <path class="rope" d="M0 {y}V{hook}" stroke-width={0.7 * scale}/>
  <g class="crane" transform="translate(0 {y}) scale({scale})">
    <path class="shanks" d="M-2 -9L-3.4 -4.6L0 0M.6 -9L-.6 -4.6L0 0"/>
    <g class="far wing"><Wing/></g>
    <path class="dark" d="M-7 -13Q-13 -13 -16 -9Q-12 -10 -14 -7Q-9 -8 -6 -9Z"/>
    <path class="neck" d="M5 -12Q11 -11 12 -15T17 -19"/>
    <path class="white" d="M-10 -11Q-4 -17 4 -15Q9 -14 8.4 -11Q3 -5.6 -10 -11Z"/>
    <path class="beak" d="M19 -20.2L26.5 -18L19 -18Z"/>
    <circle class="white" cx="17.6" cy="-19.4" r="2.2"/>
    <path class="crown" d="M16 -21Q17.8 -22.8 19.4 -20.8Q17.6 -20.4 16 -21Z"/>
    <circle class="eye" cx="18.2" cy="-19.4" r=".45"/>
    <g class="wing"><Wing/></g>
  </g>
}

view Wing() {
  <path class="dark" d="M-4 -14L-11 -19L-9 -19.6L-14 -24L-11 -24L-15 -29L-4 -25Z"/>
  <path class="white" d="M3 -13Q5 -22 -2 -26Q-7 -28.6 -15 -29Q-7 -23 -5 -13"/>
}

// The tip of the moon's rod is at (x, y).
pub view Moon(x: F64, y: F64, scale: F64) {
  <g class="moon" transform="translate({x} {y}) scale({-scale} {scale})">
    <radialGradient id="moonlight">
      <stop offset=".3" stop-color="#ffeeb0" stop-opacity=".24"/>
      <stop offset="1" stop-color="#ffeeb0" stop-opacity="0"/>
    </radialGradient>
    <circle cx="22" cy="4" r="32" fill="url(#moonlight)"/>
    <circle class="disc" cx="22" cy="4" r="11"/>
    <g class="craters">
      <circle cx="27.4" cy="-1" r="2"/>
      <circle cx="29" cy="6.4" r="1.2"/>
      <circle cx="24.6" cy="11" r="1.6"/>
    </g>
    <path class="face" d="M14 2.4q1.3 1.4 2.6 0M20 2.4q1.3 1.4 2.6 0M16.4 6.4q2.2 1.8 4.4 -.2"/>
    <path class="rod" d="M15 15Q8 0 0 0"/>
    <circle class="disc" cx="13.4" cy="12" r="1.7"/>
  </g>
}
