// The page's shortcuts.
import widgets/shortcuts

pub type Shortcut = undo | redo | cancel

// A `shortcuts.Listener` would leave Undo and Redo in a field to the browser.
pub fn shortcut_of(event: KeyEvent) -> Shortcut? {
  match try shortcuts.keys_of(event) {
    "mod+z" => :undo
    "mod+shift+z" | "mod+y" => :redo
    "escape" => :cancel
    else => none
  }
}
