// The keys that work wherever the focus is.
import widgets/shortcuts { Command, Listener }
import ./double_press
import ./game
import ./sound

pub type Action = drop | restart | choose | mute | help

pub const commands: List<Command<Action>> = [
  Command { id: :drop, label: "Drop the tower", keys: "space" },
  Command { id: :restart, label: "Start again", keys: "r" },
  Command { id: :choose, label: "Choose a lettuce", keys: "l" },
  Command { id: :mute, label: "Sound on or off", keys: "m" },
  Command { id: :help, label: "How to play", keys: "?" },
]

var listener = Listener()

pub fn hear(event: KeyEvent) {
  // A key that's still held from the last drop mustn't press a button on the card that follows it.
  if event.repeat {
    if event.key is " " | "Enter" { event.prevent_default() }
    return
  }

  // A button that has the focus keeps its own Space.
  if event.key == " " and not event.target_is_self { return }
  match @listener.press(event, commands) else return {
    :drop => {
      drop()
      game.take_focus()
    }
    :restart => game.restart()
    :choose => game.open_dialog(:menu)
    :mute => sound.toggle()
    :help => game.open_dialog(:help)
  }
}

// Every key that drops the tower does so through here.
pub fn drop() {
  if not double_press.is_key_too_soon() { game.press() }
}
