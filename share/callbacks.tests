// Each letter is a joke, and "x", "y" and "z" are callbacks to "S".
fn arranged(letters: Str) -> Text {
  order = letters.chars.map(letter => "{letter}")
  order.sorted_by(id => place(order, id, if "xyz".contains(id) { "S" } else { none })).join("")
}

test "only the callbacks that come too early move, and they keep their order" {
  expect arranged("yAxSBz") == "ASyxBz"
  expect arranged("xSy") == "Sxy"
  expect arranged("ASBxC") == "ASBxC"
}
