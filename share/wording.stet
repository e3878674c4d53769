import unicode

// Leaves out the soft hyphens, zero-width characters and direction marks that pasted text brings.
pub fn visible(text: Str) -> Text {
  Text.from_chars(
    text.char_list()
      .filter(it => it is not '\u{ad}' | '\u{200b}'..='\u{200f}' | '\u{2060}' | '\u{feff}')
  )
}

// What two wordings are compared by. A room can't hear spaces or line breaks, or whether an umlaut
// was typed as one character or two.
pub fn as_heard(text: Str) -> Text { unicode.words(unicode.nfc(visible(text))).join(" ") }

// Whether a change to a joke's text restarts its tryouts.
pub fn is_rewording(before: Str, after: Str) -> Bool {
  before != after and as_heard(before) != as_heard(after)
}

// Whether a text is changed to one that shows as nothing. An earlier release let those be saved, so
// their types allow them, and one may stay as it is.
pub fn becomes_blank(before: Text?, after: Str) -> Bool {
  before != after and unicode.trim(visible(after)).is_empty()
}

expect is_rewording(
  "The tram is late.",
  each("The tram is early.", "The tram is late!", "The tram"),
)

expect is_rewording("a way", "away")
expect not is_rewording("The tram is late.", each("The tram is late.", " The tram\nis  late.\n"))

// ## What's proved

// However many invisible characters are added or removed, and wherever, the words stay the same.
pub proof fn invisible_edit_is_no_rewording(before: Str, after: Str) {
  require in_print(before) == in_print(after)
  claim not is_rewording(before, after)

  prove if visible(before) returns shown { utf8_chars(shown) == in_print(before) }
  prove if visible(after) returns shown { utf8_chars(shown) == in_print(after) }
}

spec fn in_print(text: Str) -> [Int] {
  utf8_chars(text).filter(code => code is not 0xad | 0x200b..=0x200f | 0x2060 | 0xfeff)
}
