table Character | text: Str  | is_heard: Bool {
  letter        | "a"        | true
  capital       | "A"        | true
  umlaut        | "ä"        | true
  mark          | "!"        | true
  space         | " "        | false
  tab           | "\t"       | false
  line_break    | "\r\n"     | false
  no_break      | "\u{a0}"   | false
  thin_space    | "\u{202f}" | false
  line_divider  | "\u{2028}" | false
}

fn written(characters: [Character]) -> Text { characters.map(it => it.text).join("") }

// What a room hears: the same characters, with one pause for each gap between them.
fn spoken(characters: [Character]) -> Text {
  var heard = "", is_in_gap = false
  for character in characters {
    if character.is_heard {
      if is_in_gap and not heard.is_empty() { heard.add("_") }
      heard.add(character.text)
    }

    is_in_gap = not character.is_heard
  }

  heard
}

test "an edit is a rewording exactly when a room could hear it" (
  start: List<Character>,
  was: Character?,
  now: Character?,
  end: List<Character>,
) {
  before = start + [was].filter_map(it => it) + end
  after = start + [now].filter_map(it => it) + end
  expect is_rewording(written(before), written(after)) == (spoken(before) != spoken(after))
}

// Text that's pasted from a PDF often has an umlaut as a letter and a mark.
expect not is_rewording("Kölle Alaaf!", "Ko\u{308}lle Alaaf!")
expect is_rewording("Kölle Alaaf!", "Kolle Alaaf!")
