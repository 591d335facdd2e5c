// Turtles from Below: a tower that's built from the top down.
import widgets/toasts
import widgets/tooltips
import ./dashboard { Dashboard }
import ./game
import ./help { Help }
import ./keys
import ./menu { Menu }
import ./result { Result }
import ./sky { Starfield }
import ./stage { Stage }
import ./toolbar { Toolbar }

view Page() {
  <main class="dark" on.keydown={keys.hear(event)}>
    <Starfield/>
    <div class="world"><Stage/></div>
    <Toolbar/>
    <Dashboard/>
    if game.current.phase == :over { <Result/> } else { <DropButton/> }
    if game.dialog == :menu {
      <Menu on.choose={game.start(value)} on.close={game.close_dialog()}/>
    }
    if game.dialog == :help { <Help on.close={game.close_dialog()}/> }
    <toasts.ToastList/>
    <tooltips.Tooltips/>
  </main>
}

// The whole window is one button. It acts as a finger or a key goes down, since a click comes too
// late for a game of timing. A screen reader sends only the click, which has no count.
view DropButton() {
  <button
    id="drop"
    class="plain"
    aria-label="Drop the tower"
    autofocus
    on.pointerdown={if event.button == 0 { game.press() }}
    on.click={if event.click_count == 0 { game.press() }}
    on.keydown={
      if event.key is " " | "Enter" {
        event.prevent_default()
        if not event.repeat { game.press() }
      }
    }
  ></button>
}
