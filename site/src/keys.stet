// Which keys answer a window.
import widgets/shortcuts

// Gives true for "A bow", false for "Only cloud", and none for a press that answers nothing.
pub fn answer_of(press: KeyEvent) -> Bool? {
  spec is_plain = not (press.repeat or press.ctrl or press.alt or press.meta)
  claim if not is_plain { result is none }
  claim if is_plain and press.key is "y" | "Y" { result == true }
  claim if is_plain and press.key is "n" | "N" { result == false }

  if press.repeat { return none }
  match try shortcuts.keys_of(press) {
    "y" => true
    "n" => false
    else => none
  }
}
