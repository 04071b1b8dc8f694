// What a layout types in the places of a US keyboard's Y and N. Thai has vowel signs there.
table Layout       | at_y: Str | at_n: Str      | answers: Bool {
  us               | "y"       | "n"            | true
  us_capitals      | "Y"       | "N"            | true
  russian          | "н"       | "т"            | true
  russian_capitals | "Н"       | "Т"            | true
  greek            | "υ"       | "ν"            | true
  hebrew           | "\u{5d8}" | "\u{5de}"      | true
  arabic           | "\u{63a}" | "\u{649}"      | true
  hindi            | "ब"       | "ल"            | true
  thai             | "\u{e31}" | "\u{e37}"      | true
  georgian         | "ყ"       | "ნ"            | true
  korean           | "ㅛ"      | "ㅜ"           | true
  kana             | "ん"      | "み"           | true
  dvorak           | "f"       | "b"            | false
  accented_latin   | "ü"       | "Ñ"            | false
  rarer_latin      | "ə"       | "ỵ"            | false
  accents          | "Dead"    | "\u{301}"      | false
  punctuation      | "№"       | "\u{60c}"      | false
  digits           | "6"       | "\u{e55}"      | false
  nothing          | ""        | "Unidentified" | false
}

test "the keys in Y's and N's places answer if they type y, n or a letter that isn't Latin" {
  layout = each(Layout.all)
  shift = each(false, true)
  yes = answer_of(KeyEvent { key: layout.at_y, code: "KeyY", shift })
  no = answer_of(KeyEvent { key: layout.at_n, code: "KeyN", shift })
  expect (yes, no) == if layout.answers { (some(true), some(false)) } else { (none, none) }
}

test "in any other place, only y and n answer" {
  layout = each(Layout.all)
  for key in [layout.at_y, layout.at_n] {
    expect (answer_of(KeyEvent { key, code: "KeyZ" }) is not none) == (layout is :us | :us_capitals)
  }
}

test "a held y, n or Enter is kept from the browser, and no other press is" {
  for key in ["y", "Y", "n", "N", "Enter"] {
    expect is_held_answer(KeyEvent { key, code: "KeyZ", repeat: true })
    expect not is_held_answer(KeyEvent { key, code: "KeyZ" })
  }

  for key in ["н", "Backspace", "Tab"] {
    expect not is_held_answer(KeyEvent { key, code: "KeyY", repeat: true })
  }
}
