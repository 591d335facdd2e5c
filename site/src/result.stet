// The card that sums up a round once it's over.
import icons { Icon }
import ./game
import ./words

pub view Result() {
  verdict = words.verdict(game.current.round) else return
  stars = game.current.round.stars()

  <section class="result" aria-labelledby="verdict">
    <h2 id="verdict">{verdict.title}</h2>
    <p id="detail">{verdict.detail}</p>
    if stars.has_reached {
      <ul>
        <Goal label="Reach the lettuce" is_won={stars.has_reached}/>
        <Goal label="Stay standing" is_won={stars.has_held}/>
        <Goal label="Spare a turtle" is_won={stars.has_spared}/>
      </ul>
    }
    <div class="row">
      <button class="primary" autofocus aria-describedby="detail" on.click={game.restart()}>
        "Try again"
      </button>
    </div>
  </section>
}

view Goal(label: Str, is_won: Bool) {
  <li class.won={is_won}>
    <Icon name={icons.star} class="star"/>
    <span class="sr-only">
      if is_won { "Won: " } else { "Not won: " }
    </span>
    {label}
  </li>
}
