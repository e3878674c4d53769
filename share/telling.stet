// The order in which jokes can be told. The server sorts each speech by it, and the page does the
// same to a drag that's yet to be saved.

// Keeps the wanted order, except that the closer moves to the end, and a callback that would come
// before its set-up moves to just after it. Sorting is stable, so several keep their order.
pub fn in_order<T: Copy>(
  take wanted: List<T>,
  id_of: fn(T) -> Str,
  set_up_of: fn(T) -> Text?,
  closer: Text?,
) -> List<T> {
  ids = wanted.map(joke => Text(id_of(joke)))
  wanted.sorted_by(joke => sort_key(ids, id_of(joke), set_up_of(joke), closer))
}

// Whether the joke is the closer, the place that it waits for, and whether it's a callback.
pub fn sort_key(ids: [Text], id: Str, set_up: Text?, closer: Text?) -> (Bool, Int, Bool) {
  own = ids.find(id) else ids.size
  needed = set_up else return (closer == id, own, false)
  (closer == id, max(own, ids.find(needed) else 0), true)
}
