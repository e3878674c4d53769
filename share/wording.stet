import unicode

// The soft hyphens, zero-width characters and direction marks that pasted text brings with it.
fn is_invisible(character: Char) -> Bool {
  character is '\u{ad}' | '\u{200b}'..='\u{200f}' | '\u{2060}' | '\u{feff}'
}

pub fn visible(text: Str) -> Text {
  claim is_print_of(result, text)

  var shown = ""
  for character in text.chars {
    invariant utf8_chars(shown) + in_print(_rest) == in_print(text)

    if not is_invisible(character) { shown.push_char(character) }
  }

  shown
}

// What two wordings are compared by. A room can't hear spaces or line breaks, or whether an umlaut
// was typed as one character or two.
pub fn as_heard(text: Str) -> Text { unicode.words(unicode.nfc(visible(text))).join(" ") }

// Whether a change to a joke's text restarts its tryouts.
pub fn is_rewording(before: Str, after: Str) -> Bool {
  before != after and as_heard(before) != as_heard(after)
}

// Whether a text is changed to one that shows as nothing. An earlier release let those be saved, so
// their types allow them, and one may stay as it is.
pub fn becomes_blank(before: Text?, after: Str) -> Bool {
  before != after and after.chars.all(it => it.is_space() or is_invisible(it))
}

expect is_rewording(
  "The tram is late.",
  each("The tram is early.", "The tram is late!", "The tram"),
)

expect is_rewording("a way", "away")
expect not is_rewording("The tram is late.", each("The tram is late.", " The tram\nis  late.\n"))

// ## What's proved

// However many invisible characters are added or removed, and wherever, the words stay the same.
pub proof fn invisible_edit_is_no_rewording(before: Str, after: Str) {
  require in_print(before) == in_print(after)
  claim not is_rewording(before, after)

  if visible(before) returns a and visible(after) returns b {
    prove utf8_chars(a) == utf8_chars(b)

    // Two texts that have the same characters are the same text.
    unicode.utf8_round_trips_text(a)
  }
}

// This is opaque so that the proofs about saving a joke don't get lost in its characters.
spec fn is_print_of(shown: Str, text: Str) -> Bool {
  opaque

  utf8_chars(shown) == in_print(text)
}

spec fn in_print(text: Str) -> [Int] { utf8_chars(text).filter(is_printed) }

spec fn is_printed(code: Int) -> Bool { code is not 0xad | 0x200b..=0x200f | 0x2060 | 0xfeff }
