// The keys for Undo and Redo, which the page and its fields both listen for.
import widgets/shortcuts { Command }
import ./state

pub type Shortcut = undo | redo

pub const commands = [
  Command { id: Shortcut.undo, label: "Undo", keys: "mod+z" },
  Command { id: Shortcut.redo, label: "Redo", keys: "mod+shift+z" },
]

pub fn run(shortcut: Shortcut) {
  match shortcut {
    :undo => state.undo_change()
    :redo => state.redo_change()
  }
}
