// The keys for Undo and Redo.
import widgets/shortcuts

pub const undo: shortcuts.Keys = "mod+z"
pub const redo: shortcuts.Keys = "mod+shift+z"

pub fn is_undo(key: KeyEvent) -> Bool { shortcuts.keys_of(key) == undo }

pub fn is_redo(key: KeyEvent) -> Bool { shortcuts.keys_of(key) == redo }
