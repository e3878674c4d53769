import unicode

// Whether a change to a joke's text restarts its tryouts. A room can't hear spaces or line breaks,
// or whether an umlaut was typed as one character or two.
pub fn is_rewording(before: Str, after: Str) -> Bool {
  before != after and unicode.words(unicode.nfc(before)) != unicode.words(unicode.nfc(after))
}

expect is_rewording(
  "The tram is late.",
  each("The tram is early.", "The tram is late!", "The tram"),
)

expect is_rewording("a way", "away")
expect not is_rewording("The tram is late.", each("The tram is late.", " The tram\nis  late.\n"))

// ## What's proved

// However many invisible characters are added or removed, and wherever, the words stay the same.
pub proof fn invisible_edit_is_no_rewording(before: Str, after: Str) {
  require in_print(before) == in_print(after)
  claim not is_rewording(before, after)
}

spec fn in_print(text: Str) -> [Int] {
  utf8_chars(text).filter(code => code is not 0xad | 0x200b..=0x200f | 0x2060 | 0xfeff)
}
