// The marks that tell the player how a drop went.
import ./play { Landing }

// Shows on the soil, under the turtle that has just taken the tower.
pub view LandingNote(landing: Landing, scale: F64) {
  <g transform="translate(-14 17) scale({scale})">
    <text class="landing {landing.footing.name}">
      if landing.is_perfect { "Perfect! " }
      if landing.footing == :shaky { "Shaky! " }
      if landing.gain >= 0 { "+{landing.gain} cm" } else { "−{-landing.gain} cm" }
    </text>
  </g>
}

// Marks the corner at which a collapse starts.
pub view Crack(x: F64, y: F64, scale: F64) {
  <g class="crack" transform="translate({x} {y}) scale({scale})">
    <path d="M0 -6L1.3 -2L5.4 -3.4L2.6 0L6 3L1.5 2.2L0 6L-1.4 2.2L-5.6 3.2L-2.6 0L-5.4 -3.4L-1.3 -2Z"/>
  </g>
}

// Shreds of lettuce, flying from the bite.
pub view Shreds(hue: Int) {
  for i in 0..14 {
    <g transform="rotate({i * 137}) scale({0.6 + F64(i % 4) * 0.25})">
      <ellipse class="shred" rx="1.7" ry=".9" fill="hsl({hue} 65% {52 + i % 3 * 13}%)"/>
    </g>
  }
}
