// `is_found` says whether the label below has the piece.
table Piece    | text: Str  | is_found: Bool {
  word         | "Tram"     | true
  shouted      | "KOBES"    | true
  ending       | "ate"      | true
  name         | "ann:"     | true
  stray        | "Dom"      | false
  run_together | "Latetram" | false
}

type Gap = Int where 0 <= it <= 2

test "a label matches exactly when it has every piece, however they're ordered and spaced" (
  pieces: List<(Piece, Gap)>,
  last_gap: Gap,
) {
  typed =
    pieces.map(((piece, gap)) => " ".repeat(gap) + piece.text).join(" ") + " ".repeat(last_gap)
  expect is_match("Ann: Late tram, Köbes", typed) == pieces.all(it => it.0.is_found)
}
