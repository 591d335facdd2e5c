// The bar along the bottom: advice, the way still to go, the turtles that are left, and any tally.
import ./game
import ./words

pub view Dashboard() {
  live gap = game.current.gap_shown()
  live distance = game.current.round.level.distance
  live turtles_left = game.current.round.waiting().size
  live advice: Text = words.advice(game.current, game.lettuce.note)

  <footer>
    <p class="advice" role="status">{@advice}</p>
    <div class="gauge">
      <span class="left">{@turtles_left.with_noun("turtle", "turtles")} " left"</span>
      <progress
        aria-label="The way to the lettuce"
        max={@distance}
        value={@distance - @gap}
      ></progress>
      <span class="gap">
        if @gap > 0 { "{@gap} cm to go" } else { "Reached!" }
      </span>
    </div>
    if game.current.round.level.is_banquet { <Tally/> }
  </footer>
}

view Tally() {
  live eaten = game.current.swallows_shown
  live will_hold = game.current.round.will_hold()

  <div class="tally">
    <span class="eaten">"{@eaten} eaten"</span>
    <span class="will-hold">"Will hold {@will_hold}"</span>
  </div>
}
