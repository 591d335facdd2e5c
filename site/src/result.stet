// The card that sums up a round once it's over.
import icons { Icon }
import widgets/toasts
import ./game
import ./words

pub view Result() {
  verdict = words.verdict(game.current.round) else return
  stars = game.current.round.stars()
  is_banquet = game.current.round.level.is_banquet

  <section class="result" aria-labelledby="verdict">
    <h2 id="verdict">{verdict.title}</h2>
    <p id="detail">{verdict.detail}</p>
    if game.is_new_best { <p id="new-best">"A new best!"</p> }
    if stars.has_reached {
      <ul>
        <Goal label="Reach the lettuce" is_won={stars.has_reached}/>
        <Goal label="Stay standing" is_won={stars.has_held}/>
        <Goal label="Spare a turtle" is_won={stars.has_spared}/>
      </ul>
    }
    <div class="row">
      if is_banquet {
        <CarryOn on.click={game.restart()}>"Play again"</CarryOn>
      } else if stars.has_reached {
        <button class="again" on.click={game.restart()}>"Play again"</button>
        if game.lettuce.next() is some(next) {
          <CarryOn on.click={game.start(next)}>"Next: {next.name}"</CarryOn>
        } else {
          <CarryOn on.click={game.open_dialog(:menu)}>"More lettuces"</CarryOn>
        }
      } else {
        <CarryOn on.click={game.restart()}>"Try again"</CarryOn>
      }
    </div>
    if is_banquet or stars.has_reached {
      <button class="ghost small" on.click={await copy_result()}>
        <Icon name={icons.copy_icon}/>
        "Copy my result"
      </button>
    }
  </section>
}

fn copy_result() {
  if await Clipboard.write(words.boast(game.lettuce, game.current.round)) {
    toasts.show("Copied!", kind: :success, duration: 2s)
  } else {
    toasts.show("This browser wouldn't copy it.", kind: :error)
  }
}

// This has the focus, so a game can be played with Space alone.
view CarryOn(children: view(), ...button) {
  summary: HtmlName = if game.is_new_best { "verdict detail new-best" } else { "verdict detail" }

  <button id="carry-on" class="primary" autofocus aria-describedby={summary} ...>children()</button>
}

view Goal(label: Str, is_won: Bool) {
  <li class.won={is_won}>
    <Icon name={icons.star} class="star"/>
    <span class="sr-only">
      if is_won { "Won: " } else { "Not won: " }
    </span>
    {label}
  </li>
}
