// Which keys answer a window, and which takes an answer back.
import unicode

// Gives true for "A bow", false for "Only cloud", and none for a press that answers nothing.
pub fn answer_of(press: KeyEvent) -> Bool? {
  spec is_plain = not (press.repeat or press.ctrl or press.alt or press.meta)
  claim if not is_plain { result is none }
  claim if is_plain and press.key is "y" | "Y" { result == true }
  claim if is_plain and press.key is "n" | "N" { result == false }

  if not is_plain_press(press) { return none }
  if answer_typed(press.key) is some(says_yes) { return says_yes }
  if is_non_latin_letter(press.key) { answer_at(press.code) } else { none }
}

pub fn takes_back(press: KeyEvent) -> Bool {
  claim if press.repeat or press.ctrl or press.alt or press.meta {
    not result
  } else {
    result == (press.key == "Backspace")
  }

  press.key == "Backspace" and is_plain_press(press)
}

// The browser mustn't act on these either. A held Enter would answer window after window, and a
// held letter may start a search.
pub fn is_held_answer(press: KeyEvent) -> Bool {
  press.repeat and (press.key == "Enter" or answer_typed(press.key) is not none)
}

fn is_plain_press(press: KeyEvent) -> Bool {
  not (press.repeat or press.ctrl or press.alt or press.meta)
}

table answer_typed(key: Str) -> Bool? {
  "y" or "Y" => true
  "n" or "N" => false
  else       => none
}

table answer_at(place: Str) -> Bool? {
  "KeyY" => true
  "KeyN" => false
  else   => none
}

// A script's own marks count as letters, since Thai has vowel signs on both keys. A key that types
// nothing has a name in Latin letters, such as "Dead".
fn is_non_latin_letter(key: Str) -> Bool {
  for char in key.chars {
    is_letter = unicode.is_letter(char) or unicode.mark_category(char) is not none
    if is_letter and unicode.script(char) is not (:latin | :inherited) { return true }
  }

  false
}
