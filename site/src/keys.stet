// The keys that work wherever the focus is.
import widgets/shortcuts { Command, Listener }
import ./game
import ./presses
import ./sound

pub type Action = drop | restart | choose | mute | help

pub const commands: List<Command<Action>> = [
  Command { id: :drop, label: "Drop the tower", keys: "space" },
  Command { id: :restart, label: "Start again", keys: "r" },
  Command { id: :choose, label: "Choose a lettuce", keys: "l" },
  Command { id: :mute, label: "Sound on or off", keys: "m" },
  Command { id: :help, label: "How to play", keys: "?" },
]

var listener = Listener()

pub fn hear(event: KeyEvent) {
  if not presses.screen_key(event) { return }
  match @listener.press(event, commands) else return {
    :drop => presses.hear_stray_space()
    :restart => game.restart()
    :choose => game.open_dialog(:menu)
    :mute => sound.toggle()
    :help => game.open_dialog(:help)
  }
}
