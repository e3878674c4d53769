import unicode

// Whether a change to a joke's text restarts its tryouts. A room can't hear spaces or line breaks,
// or whether an umlaut was typed as one character or two.
pub fn is_rewording(before: Str, after: Str) -> Bool {
  before != after and unicode.words(unicode.nfc(before)) != unicode.words(unicode.nfc(after))
}

expect is_rewording(
  "The tram is late.",
  each("The tram is early.", "The tram is late!", "The tram"),
)

expect is_rewording("a way", "away")
expect not is_rewording("The tram is late.", each("The tram is late.", " The tram\nis  late.\n"))
