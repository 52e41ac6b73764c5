// The keys that work anywhere on the page.
import widgets/shortcuts { Command }
import ./editor
import ./playback

pub type Action = play | undo | redo | cancel | help

pub const all: List<Command<Action>> = [
  Command { id: :play, label: "Play or pause", keys: "p" },
  Command { id: :undo, label: "Undo", keys: "mod+z" },
  Command { id: :redo, label: "Redo", keys: "mod+shift+z" },
  Command { id: :cancel, label: "Put back a drag", keys: "escape" },
  Command { id: :help, label: "How it works", keys: "?" },
]

var listener = shortcuts.Listener()
pub var shows_help = false

pub fn open_help() { @shows_help = true }
pub fn close_help() { @shows_help = false }

pub fn press(event: KeyEvent) {
  chosen = @listener.press(event, all) else return
  match chosen {
    :play => playback.toggle()
    :undo => editor.step_back()
    :redo => editor.step_forward()
    :cancel => editor.cancel()
    :help => open_help()
  }
}
