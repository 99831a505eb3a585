// The keyboard's shortcuts.
import widgets/shortcuts { Command, Listener }
import ../state { Speed, skip_minutes }

pub type Shortcut = play | skip | speed(Speed) | help

pub const commands: List<Command<Shortcut>> = [
  Command { id: Shortcut.play, label: "Play or pause", keys: "p" },
  Command { id: Shortcut.skip, label: "Skip {skip_minutes} minutes", keys: "s" },
  Command { id: Shortcut.speed(:slow), label: "Slowest speed", keys: "1" },
  Command { id: Shortcut.speed(:brisk), label: "Middle speed", keys: "2" },
  Command { id: Shortcut.speed(:fast), label: "Fastest speed", keys: "3" },
  Command { id: Shortcut.help, label: "Help", keys: "?" },
]

var listener = Listener()

pub fn press(event: KeyEvent) {
  shortcut = @listener.press(event, commands) else return
  match shortcut {
    :play => state.toggle_running()
    :skip => state.skip_ahead()
    :speed(speed) => state.set_speed(speed)
    :help => state.show_dialog(:help)
  }
}
