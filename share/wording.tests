type Effect = sound | gap | nothing

table Character | text: Str  | effect: Effect {
  letter        | "a"        | :sound
  capital       | "A"        | :sound
  umlaut        | "ä"        | :sound
  mark          | "!"        | :sound
  hyphen        | "\u{2010}" | :sound
  space         | " "        | :gap
  tab           | "\t"       | :gap
  line_break    | "\r\n"     | :gap
  no_break      | "\u{a0}"   | :gap
  hair_space    | "\u{200a}" | :gap
  thin_space    | "\u{202f}" | :gap
  line_divider  | "\u{2028}" | :gap
  soft_hyphen   | "\u{ad}"   | :nothing
  zero_width    | "\u{200b}" | :nothing
  non_joiner    | "\u{200c}" | :nothing
  joiner        | "\u{200d}" | :nothing
  left_to_right | "\u{200e}" | :nothing
  right_to_left | "\u{200f}" | :nothing
  word_joiner   | "\u{2060}" | :nothing
  byte_order    | "\u{feff}" | :nothing
}

fn written(characters: [Character]) -> Text { characters.map(it => it.text).join("") }

// What a room hears: the same characters, with one pause for each gap between them.
fn spoken(characters: [Character]) -> Text {
  var heard = "", is_in_gap = false
  for character in characters.filter(it => it.effect is not :nothing) {
    if character.effect is :sound {
      if is_in_gap and not heard.is_empty() { heard.add("_") }
      heard.add(character.text)
    }

    is_in_gap = character.effect is :gap
  }

  heard
}

test "an edit is a rewording exactly when a room could hear it" (
  start: List<Character>,
  was: Character?,
  now: Character?,
  end: List<Character>,
) {
  before = start + [was].filter_map(it => it) + end
  after = start + [now].filter_map(it => it) + end
  expect is_rewording(written(before), written(after)) == (spoken(before) != spoken(after))
}

// Text that's pasted from a PDF often has an umlaut as a letter and a mark.
expect not is_rewording("Kölle Alaaf!", "Ko\u{308}lle Alaaf!")
expect not is_rewording("Kölle Alaaf!", "Ko\u{ad}\u{308}lle Alaaf!")
expect is_rewording("Kölle Alaaf!", "Kolle Alaaf!")
