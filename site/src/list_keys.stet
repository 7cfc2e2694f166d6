// A guess at whether a list was closed when it changed, which the browser doesn't say. The page
// only hears keys while it's closed, so it was if a key that steps through its options is down.

// For this many milliseconds after a letter, a list takes a space as more of an option's name. At
// any other time a space opens it.
const spelling_pause = 1000.0

pub type ListKeys { pub readonly is_stepping: Bool = false, last_letter_at: F64? = none }

pub fn ListKeys.new() -> ListKeys { ListKeys {} }

pub fn ListKeys.press(edit self, key: KeyEvent) {
  if is_shortcut(key) { return }

  is_spelling = @last_letter_at is some(time) and key.time_stamp - time < spelling_pause
  is_letter = key.key.char_count() == 1 and (key.key != " " or is_spelling)
  if is_letter { @last_letter_at = key.time_stamp }

  is_step = key.key.starts_with("Arrow") or key.key is "Home" | "End" | "PageUp" | "PageDown"
  @is_stepping = is_letter or is_step
}

pub fn ListKeys.release(edit self) { @is_stepping = false }

pub fn is_shortcut(key: KeyEvent) -> Bool { key.ctrl or key.meta or key.alt }
