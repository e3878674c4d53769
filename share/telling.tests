// Each letter is a joke, and "x", "y" and "z" are callbacks to "S".
fn arranged(letters: Str, closer: Text? = none) -> Text {
  wanted = letters.chars.map(letter => "{letter}")
  in_order(wanted, id => id, id => if "xyz".contains(id) { "S" } else { none }, closer).join("")
}

test "only the callbacks that come too early move, and they keep their order" {
  expect arranged("yAxSBz") == "ASyxBz"
  expect arranged("xSy") == "Sxy"
  expect arranged("ASBxC") == "ASBxC"
}

test "the closer moves to the end, even if it's a callback, and nothing else moves for it" {
  expect arranged("ABC", closer: "A") == "BCA"
  expect arranged("yAxSB", closer: "y") == "ASxBy"
  expect arranged("ABC", closer: "D") == "ABC"
}
