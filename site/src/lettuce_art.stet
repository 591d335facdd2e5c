// Draws a head of lettuce around (0, 0).

// How far the middle of a lettuce is from a mouth that can just bite it.
pub const lettuce_radius = 7.5

pub view LettuceArt(hue: Int) {
  <g stroke="hsl({hue} 55% 18%)" stroke-width=".4" stroke-linejoin="round" stroke-linecap="round">
    for angle in [-100, 100, -50, 50, 0] {
      <path
        transform="rotate({angle} 0 1)"
        fill="hsl({hue} 52% {40 + (100 - angle.abs()) / 10}%)"
        d="M0 4L-3.6 -2A1.7 1.7 0 0 1 -2.9 -5.2A1.7 1.7 0 0 1 0 -6.4A1.7 1.7 0 0 1 2.9 -5.2A1.7 1.7 0 0 1 3.6 -2Z"
      />
    }
    <circle cy=".4" r="4.3" fill="hsl({hue} 75% 80%)"/>
    <path
      fill="hsl({hue} 62% 66%)"
      d="M-1 6Q6 6.4 5.6 -1.4Q4 -2.4 3 -1.2Q1 -1.2 .6 .6Q-1.6 2 -1 6Z"
    />
    <path
      fill="hsl({hue} 58% 57%)"
      d="M1.6 6Q-6 7 -5.8 -1Q-4 -2 -3 -.6Q-1 -.6 -.6 1.2Q2 2.4 1.6 6Z"
    />
    <path
      fill="none"
      stroke="hsl({hue} 75% 86%)"
      d="M0 5.4Q-2 3.6 -3.8 .8M-1.8 3.4L-4 3.2M2.4 4L4 .8"
    />
  </g>
}
