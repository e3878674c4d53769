// A key to sort a speech's jokes by, so that a callback that `order` has before its set-up moves to
// just after it. Sorting is stable, so several keep their order.
pub fn place(order: [Text], id: Str, set_up: Text?) -> (Int, Bool) {
  own = order.find(id) else order.size
  needed = set_up else return (own, false)
  (max(own, order.find(needed) else 0), true)
}
