// The bar along the top.
import icons { Icon }
import ./game

pub view Toolbar() {
  <header>
    <div class="titles">
      <h1>"Turtles from Below"</h1>
      <button class="chooser" aria-haspopup="dialog" on.click={game.open_dialog(:menu)}>
        {game.lettuce.name}
        <Icon name={icons.chevron_down}/>
      </button>
    </div>
    <div class="tools">
      <button class="icon" aria-label="Start again" on.click={game.restart()}>
        <Icon name={icons.rotate_ccw}/>
      </button>
    </div>
  </header>
}
