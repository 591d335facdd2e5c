// Draws a turtle. Each is drawn as if its size were 10, with its belly on y = 0, and then scaled.
import ./pose { Mood, Pose, mix, shell_height }
import ./turtle { Breed }

// The children are drawn on the turtle, in the same measure.
pub view TurtleArt(pose: Pose, children: view()) {
  turtle = pose.turtle
  scale = F64(turtle.size) / 10.0
  height = shell_height(turtle) / scale
  flat = F64(turtle.half_flat) / scale

  <g
    class="turtle {turtle.breed.name}"
    class.strained={pose.mood == :nervous}
    transform="translate({pose.x} {-pose.y}) rotate({pose.tilt.to_degrees()}) scale({scale})"
  >
    if pose.parachute > 0.0 {
      <g transform="translate(0 {-height}) scale({pose.parachute})"><Parachute/></g>
    }
    // A shell is the same at both ends, so only what sticks out of it has to turn round.
    <g transform="scale({pose.facing} 1)">
      <path class="skin" d="M-9 -2.4Q-12 -1.6 -13.4 -3Q-12.6 0 -8 -.2Z"/>
      <Legs pose={pose}/>
      <Head mood={pose.mood} neck={pose.neck / scale} scale={0.84 + 0.34 / (scale * scale)}/>
    </g>
    <Shell breed={turtle.breed} height={height} flat={flat}/>
    <text class="weight" y={-0.5 * height - 0.1}>"{turtle.weight.with_commas()}"</text>
    children()
  </g>
}

view Parachute() {
  <path class="cords" d="M-10 -10L-3 0M-3.4 -10L-1 0M3.4 -10L1 0M10 -10L3 0"/>
  <path
    class="canopy"
    d="M-10 -10C-10 -21 10 -21 10 -10q-3.3 -2 -6.6 0q-3.4 -2 -6.8 0q-3.3 -2 -6.6 0Z"
  />
  <path class="panel" d="M-3.4 -10Q-3.4 -16 0 -18.1Q3.4 -16 3.4 -10q-3.4 -2 -6.8 0Z"/>
}

view Legs(pose: Pose) {
  // The legs swing by the distance walked, so they stop when the turtle does.
  swing = 24.0 * (pose.x * 9.0 / F64(pose.turtle.size)).sin_full_range()

  if pose.is_on_foot {
    <g class="far"><Leg x={-2.8} angle={-swing}/><Leg x={2.6} angle={swing}/></g>
    <Leg x={-5.2} angle={swing}/>
    <Leg x={5.0} angle={-swing}/>
  } else {
    // On a shell they're drawn in, so that the feet reach no lower than its flat.
    <g class.flailing={pose.mood == :startled} transform="translate(0 {-2.0 * pose.tuck})">
      <Leg x={mix(-6.6, -5.2, pose.tuck)} angle={mix(62.0, 0.0, pose.tuck)}/>
      <Leg x={mix(3.2, 5.0, pose.tuck)} angle={mix(-56.0, 0.0, pose.tuck)}/>
    </g>
  }
}

view Leg(x: F64, angle: F64) {
  <g transform="translate({x} -1) rotate({angle})">
    <path class="skin leg" d="M-1.5 -.6V2.7Q-1.5 3.7 -.5 3.7H1.1Q2.1 3.7 1.5 2.4V-.6Z"/>
  </g>
}

// Smaller turtles have bigger heads for their size, which is what `scale` is for. The neck is
// long enough that its root stays under the shell at a full stretch.
view Head(mood: Mood, neck: F64, scale: F64) {
  <g class="head {mood.name}" transform="translate({9.0 + neck} -1.4) scale({scale})">
    <path
      class="skin"
      d="M-3 -1.2Q0 -1 .3 -3A2.9 2.7 0 0 1 5.3 -4.2Q7 -2.6 5.9 -1.1Q5 0 3.2 -.1Q1.6 1.5 -3 1.2Z"
    />
    <circle class="cheek" cx="2.7" cy="-1.7" r=".7"/>
    if mood == :happy {
      <path class="line" d="M2.8 -3Q3.6 -4.1 4.4 -3M3.9 -1.7Q5 -.6 6 -1.8"/>
    } else {
      <g class="eye">
        <circle cx="3.6" cy="-3.3" r={if mood == :calm { 0.95 } else { 1.2 }} fill="white"/>
        <circle class="pupil" cx="3.85" cy="-3.3" r={if mood == :calm { 0.6 } else { 0.4 }}/>
      </g>
      match mood {
        :startled => <ellipse class="pupil" cx="5" cy="-1.4" rx=".5" ry=".65"/>
        :nervous => {
          <path class="line" d="M4 -1.2l.6 -.4l.6 .4l.7 -.4"/>
          <path class="sweat" d="M7.8 -3.8Q9.8 -1.2 7.8 -.9Q5.8 -1.2 7.8 -3.8Z"/>
        }
        else => <path class="line" d="M4.2 -1.5Q5.1 -1 6 -1.6"/>
      }
    }
  </g>
}

view Shell(breed: Breed, height: F64, flat: F64) {
  (top, waist, plate) = (-height, -0.52 * height, 0.5 * flat)
  side = 7.6 + 0.16 * flat

  <path class="shell" d="M-10 -1Q-9.8 {0.7 * top} {-flat} {top}H{flat}Q9.8 {0.7 * top} 10 -1Z"/>
  <path
    class="scute"
    d="M{-plate} {top}L{-plate - 1.6} {waist}L{-plate} -1H{plate}L{plate + 1.6} {waist}L{plate} {top}Z"
  />
  <path class="seam" d="M{-plate - 1.6} {waist}H{-side}M{plate + 1.6} {waist}H{side}"/>
  if breed == :snapper {
    <path
      class="rim"
      d="M-9.6 -1.4l-1.7 -1.7l2 -.2l-1 -2l2 .4M9.6 -1.4l1.7 -1.7l-2 -.2l1 -2l-2 .4"
    />
  }
  <rect class="rim" x="-10.4" y="-1.5" width="20.8" height="1.5" rx=".75"/>
  <rect class="flat" x={-flat} y={top} width={2.0 * flat} height=".8"/>
}
