// The page's keyboard shortcuts.
import widgets/shortcuts { Command }
import ./desk

type Shortcut = undo | redo

const commands = [
  Command { id: Shortcut.undo, label: "Undo", keys: "mod+z" },
  Command { id: Shortcut.redo, label: "Redo", keys: "mod+shift+z" },
  Command { id: Shortcut.redo, label: "Redo", keys: "mod+y" },
]

var listener = shortcuts.Listener()

pub fn press(event: KeyEvent) {
  shortcut = @listener.press(event, commands) else return
  match shortcut {
    :undo => desk.undo()
    :redo => desk.redo()
  }
}

// For a field that keeps the focus after Enter. Once its text is saved, Undo is the plan's and not
// its own.
pub fn press_in_field(event: KeyEvent, is_saved: Bool) {
  if is_saved { press(KeyEvent { ..event, in_text_field: false }) }
}
