// How the fields that look for a joke match what's typed.
import text_search
import unicode

// Whether each piece between spaces is in the label, in any order.
pub fn is_match(label: Str, typed: Str) -> Bool {
  unicode.words(typed).all(piece => text_search.contains(label, piece))
}
