// Turtles from Below: a tower that's built from the top down.
import widgets/toasts
import widgets/tooltips
import ./dashboard { Dashboard }
import ./double_press
import ./game
import ./help { Help }
import ./keys
import ./menu { Menu }
import ./play { Play, play_for }
import ./result { Result }
import ./round { Round }
import ./saving
import ./sky { Starfield }
import ./sound
import ./speaker { BrowserSpeaker, Speaker }
import ./stage { Stage }
import ./toolbar { Toolbar }

with Speaker = BrowserSpeaker {}

// Every play has its lettuce's level and pace, and every drop is made by a press.
claim never uses Play.new except [play_for]
claim never uses Round.drop except [Play.press]

// Every tone is played by the one function that's claimed to heed the switch.
claim never uses Speaker.play except [sound.slide]

view Page() {
  <main class="dark" on.keydown={keys.hear(event)}>
    <Starfield/>
    <div class="world" on.pointerup={hear_lift(event)}><Stage/></div>
    <Toolbar/>
    <Dashboard/>
    if game.current.phase == :over { <Result/> } else { <DropButton/> }
    if game.dialog == :menu {
      <Menu on.choose={game.start(value)} on.close={game.close_dialog()}/>
    }
    if game.dialog == :help { <Help on.close={game.close_dialog()}/> }
    <saving.Warning/>
    <toasts.ToastList/>
    <tooltips.Tooltips/>
  </main>
}

// A browser allows sound as a finger or a pen lifts, and not as it goes down. If the round has
// ended by then, it lifts from the picture.
fn hear_lift(lift: PointerEvent) {
  if lift.touch or lift.pen { sound.wake() }
}

// A pointer's click comes within this many milliseconds of its release, even on a slow phone.
const longest_click_delay = 500.0

// The whole window is one button. It acts as a finger or a key goes down, since a click comes too
// late for a game of timing. A screen reader may send only the click, so that counts unless a
// pointer has just come up.
view DropButton() {
  var released_at: F64? = none

  fn is_from_pointer(click: PointerEvent) -> Bool {
    click.time_stamp - (@released_at else return false) < longest_click_delay
  }

  <button
    id="drop"
    class="plain"
    aria-label="Drop the tower"
    autofocus
    on.pointerdown={
      if event.button == 0 and not double_press.is_pointer_too_soon() { game.press() }
    }
    on.pointerup={
      if event.button == 0 { @released_at = event.time_stamp }
      hear_lift(event)
    }
    on.click={
      if not is_from_pointer(event) and not double_press.is_bare_click_too_soon() { game.press() }
    }
    on.keydown={
      if event.key is " " | "Enter" {
        event.prevent_default()
        if not event.repeat { keys.drop() }
      }
    }
  ></button>
}
