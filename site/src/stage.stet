// The picture of the game.
import ./game
import ./pose { Pose, shell_height }
import ./scene { Scene, scene_of, shaky_length }
import ./tower { Footing }
import ./turtle_art { TurtleArt }

live moment = scene_of(game.current)

// The part of the world that has to be in sight. It grows with the tower, and a window of another
// shape shows more around it.
fn view_box(summit: F64, distance: Int) -> Text {
  (left, right) = (-54.0 - 0.2 * summit, F64(distance) + 52.0 + 0.08 * summit)
  top = 56.0 + 1.1 * summit
  "{left} {-top} {right - left} {1.16 * top}"
}

pub view Stage() {
  round = game.current.round
  walker = round.tower.stack.size

  <svg class="stage" viewBox={view_box(@moment.summit, round.level.distance)} aria-hidden="true">
    <g class="turtles">
      // Each turtle is drawn over the one below it, where its legs dangle.
      for i in reverse 0..@moment.turtles.size {
        <TurtleArt pose={@moment.turtles[i]}>
          if i == walker and game.current.phase == :strolling {
            <Target walker={@moment.turtles[i]} shaky={shaky_length(round)}/>
          }
        </TurtleArt>
      }
    </g>
    if game.current.footing() is some(footing) {
      <PlumbLine scene={@moment} walker={@moment.turtles[walker]} footing={footing}/>
    }
  </svg>
}

// Lights up the walker's flat, with stripes over the end that wouldn't bear the lettuce.
view Target(walker: Pose, shaky: F64) {
  half_flat = F64(walker.turtle.half_flat)
  length = min(shaky.abs(), 2.0 * half_flat)
  start = if shaky > 0.0 { half_flat - length } else { -half_flat }
  depth = 1.0 + 0.07 * F64(walker.turtle.size)

  <g transform="scale({10.0 / F64(walker.turtle.size)}) translate(0 {-shell_height(walker.turtle)})">
    <rect class="firm-part" x={-half_flat} width={2.0 * half_flat} height={depth}/>
    if length > 0.0 {
      <rect class="shaky-part" x={start} width={length} height={depth}/>
      <path class="stripes" d="M{start} {depth / 2.0}h{length}" stroke-width={depth}/>
    }
  </g>
}

view PlumbLine(scene: Scene, walker: Pose, footing: Footing) {
  back = walker.y + shell_height(walker.turtle)

  <g class="plumb {footing.name}">
    <path class="cord" d="M0 {-scene.hook}V0"/>
    <path
      class="bob"
      d="M0 0L-2.1 -4A2.3 2.3 0 1 1 2.1 -4Z"
      transform="translate(0 {-back}) scale({0.6 + F64(walker.turtle.size) / 45.0})"
    />
  </g>
}
