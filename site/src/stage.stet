// The picture of the game.
import ./camera { Camera }
import ./cheers { Crack, LandingNote, Shreds }
import ./game
import ./land { Land }
import ./lettuce_art { LettuceArt, lettuce_radius }
import ./pose { Pose, mix, shell_height }
import ./round { Footing }
import ./scene { Scene, Stripes, scene_of, stripes_of }
import ./sky { Crane, Moon }
import ./tumble { pivot_of }
import ./turtle_art { TurtleArt }

live moment = scene_of(game.current)
live sight = Camera(@moment, game.current.round.level.is_banquet)

// The crane and the moon stay above the tower, and grow a little so that they don't dwindle away.
live overhead = 43.0 + 1.08 * @moment.summit
live sky_scale = 0.85 + @moment.summit / 320.0

pub view Stage() {
  round = game.current.round
  walker = round.tower.stack.size

  <svg
    class="stage"
    viewBox={@sight.view_box()}
    style.width="{100.0 * @sight.share()}%"
    aria-hidden="true"
  >
    <Land/>
    <Angler/>
    <Crane y={-@overhead} scale={@sky_scale} hook={-@moment.hook}/>
    <g class="turtles">
      // Each turtle is drawn over the one below it, where its legs dangle.
      for i in reverse 0..@moment.turtles.size {
        <TurtleArt pose={@moment.turtles[i]}>
          if i == walker and game.current.phase == :strolling {
            <Target walker={@moment.turtles[i]} stripes={stripes_of(round)}/>
          }
          if i == 0 and game.current.has_bitten() and game.current.gulp() < 1.0 { <Mouthful/> }
        </TurtleArt>
      }
    </g>
    if game.current.footing() is some(footing) {
      <PlumbLine scene={@moment} walker={@moment.turtles[walker]} footing={footing}/>
    }
    <Reactions/>
  </svg>
}

// The moon, its line, and the lettuce until that's bitten off.
view Angler() {
  level = game.current.round.level
  x = @moment.distance + F64(level.turtles[0].mouth()) + lettuce_radius
  y = -@moment.lettuce - 3.0

  <Moon x={x} y={-@overhead - 2.0} scale={@sky_scale}/>
  if game.current.has_bitten() {
    <path class="fishing-line" d="M{x} {-@overhead - 2.0}v14q3 2 0 4t1 5"/>
    <g transform="translate({x} {y})"><Shreds hue={game.lettuce.hue}/></g>
  } else {
    <path class="fishing-line" d="M{x} {-@overhead - 2.0}V{y}"/>
    <g class="prize" transform="translate({x} {y})"><LettuceArt hue={game.lettuce.hue}/></g>
  }
}

// It dwindles as it's swallowed, and is gone before it could cover the turtle's weight.
view Mouthful() {
  top = game.current.round.level.turtles[0]
  gulp = game.current.gulp()
  x = mix(F64(top.mouth()) + @moment.turtles[0].neck + lettuce_radius, F64(top.size), gulp)

  <g transform="scale({10.0 / F64(top.size)}) translate({x} -3) scale({1.0 - gulp})">
    <g class="mouthful"><LettuceArt hue={game.lettuce.hue}/></g>
  </g>
}

view Reactions() {
  play = game.current
  is_dining = play.round.level.is_banquet
    and play.phase is :stretching | :biting | :retracting | :swallowing | :serving

  if (is_dining or play.phase is :carrying | :lifting) and play.landing is some(landing) {
    <LandingNote landing={landing} scale={@sky_scale}/>
  }
  if play.since_ending() is not none and play.collapse() is some(collapse) {
    pivot = pivot_of(collapse, @moment.turtles[collapse.joint])
    <Crack x={pivot.x} y={-pivot.y} scale={0.7 * @sky_scale}/>
  }
}

// Lights up the walker's flat, with stripes over any end that's shaky.
view Target(walker: Pose, stripes: Stripes) {
  half_flat = F64(walker.turtle.half_flat)
  (front, back) = (min(stripes.front, 2.0 * half_flat), min(stripes.back, 2.0 * half_flat))
  depth = 1.0 + 0.07 * F64(walker.turtle.size)

  <g transform="scale({10.0 / F64(walker.turtle.size)}) translate(0 {-shell_height(walker.turtle)})">
    <rect class="firm-part" x={-half_flat} width={2.0 * half_flat} height={depth}/>
    <ShakyPart start={half_flat - front} length={front} depth={depth}/>
    <ShakyPart start={-half_flat} length={back} depth={depth}/>
  </g>
}

view ShakyPart(start: F64, length: F64, depth: F64) {
  if length > 0.0 {
    <rect class="shaky-part" x={start} width={length} height={depth}/>
    <path class="stripes" d="M{start} {depth / 2.0}h{length}" stroke-width={depth}/>
  }
}

view PlumbLine(scene: Scene, walker: Pose, footing: Footing) {
  back = walker.y + shell_height(walker.turtle)

  <g class="plumb {footing.name}">
    <path class="cord" d="M0 {-scene.hook}V0"/>
    <path
      class="bob"
      d="M0 0L-2.1 -4A2.3 2.3 0 1 1 2.1 -4Z"
      transform="translate(0 {-back}) scale({0.6 + F64(walker.turtle.size) / 45.0})"
    />
  </g>
}
