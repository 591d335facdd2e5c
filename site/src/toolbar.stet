// The bar along the top.
import icons { Drawing, Icon }
import ./game
import ./sound

pub view Toolbar() {
  <header>
    <div class="titles">
      <h1>"Turtles from Below"</h1>
      <button class="chooser" aria-haspopup="dialog" on.click={game.open_dialog(:menu)}>
        {game.lettuce.name}
        <Icon name={icons.chevron_down}/>
      </button>
    </div>
    <div class="tools">
      <Tool label="Start again" keys="R" icon={icons.rotate_ccw} on.click={game.restart()}/>
      <Tool
        label="Sound"
        keys="M"
        icon={if sound.is_on { icons.volume_2 } else { icons.volume_x }}
        aria-pressed={sound.is_on}
        on.click={
          sound.toggle()
          game.take_focus()
        }
      />
      <Tool
        label="How to play"
        keys="?"
        icon={icons.circle_question_mark}
        on.click={game.open_dialog(:help)}
      />
    </div>
  </header>
}

view Tool(label: Str, keys: Str, icon: Drawing, ...button) {
  <button class="icon" aria-label={label} data-tip={label} data-tip-keys={keys} ...>
    <Icon name={icon}/>
  </button>
}
