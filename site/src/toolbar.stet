// The bar along the top.
import icons { Icon }
import ./game
import ./sound

pub view Toolbar() {
  <header>
    <div class="titles">
      <h1>"Turtles from Below"</h1>
      <button class="chooser" aria-haspopup="dialog" on.click={game.open_dialog(:menu)}>
        {game.lettuce.name}
        <Icon name={icons.chevron_down}/>
      </button>
    </div>
    <div class="tools">
      <button class="icon" aria-label="Start again" on.click={game.restart()}>
        <Icon name={icons.rotate_ccw}/>
      </button>
      <button
        class="icon"
        aria-label="Sound"
        aria-pressed={sound.is_on}
        on.click={
          sound.toggle()
          game.take_focus()
        }
      >
        <Icon name={if sound.is_on { icons.volume_2 } else { icons.volume_x }}/>
      </button>
      <button class="icon" aria-label="How to play" on.click={game.open_dialog(:help)}>
        <Icon name={icons.circle_question_mark}/>
      </button>
    </div>
  </header>
}
