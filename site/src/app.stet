// Turtles from Below: a tower that's built from the top down.
import widgets/toasts
import widgets/tooltips
import ./dashboard { Dashboard }
import ./game
import ./help { Help }
import ./keys
import ./menu { Menu }
import ./play { Play, play_for }
import ./presses { DropButton }
import ./result { Result }
import ./round { Round }
import ./saving
import ./sky { Starfield }
import ./sound
import ./speaker { BrowserSpeaker, Speaker }
import ./stage { Stage }
import ./toolbar { Toolbar }

with Speaker = BrowserSpeaker {}

// Every play has its lettuce's level and pace, and every drop is made by a press.
claim never uses Play.new except [play_for]
claim never uses Round.drop except [Play.press]

// Only presses.stet decides whether a press counts.
claim never uses game.press except [presses.drop_if_it_counts]

// Every tone is played by the one function that's claimed to heed the switch.
claim never uses Speaker.play except [sound.slide]

view Page() {
  <main class="dark" on.keydown={keys.hear(event)}>
    <Starfield/>
    <div class="world" on.pointerup={sound.hear_lift(event)}><Stage/></div>
    <Toolbar/>
    <Dashboard/>
    if game.current.phase == :over { <Result/> } else { <DropButton/> }
    if game.dialog == :menu {
      <Menu on.choose={game.start(value)} on.close={game.close_dialog()}/>
    }
    if game.dialog == :help { <Help on.close={game.close_dialog()}/> }
    <saving.Warning/>
    <toasts.ToastList/>
    <tooltips.Tooltips/>
  </main>
}
