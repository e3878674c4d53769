// A text that shows as nothing is refused in the same words as an empty one. Its type can't refuse
// it, since one that an earlier release saved still has to be read, so the mutations do.
import json { Json }
import ./state { BookendWords, Title, Words }

pub const title_refusal: Text = refusal_of_empty<Title>()
pub const words_refusal: Text = refusal_of_empty<Words>()
pub const bookend_refusal: Text = refusal_of_empty<BookendWords>()

// The message after the type's `where`, which can't be a constant.
fn refusal_of_empty<T: Json + Owned>() -> Text {
  _ = json.decode<T>(`""`) catch error { return "{error.reason}" }
  panic("this type takes an empty text")
}
