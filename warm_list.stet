// Returns an empty list with room for `count` items, whose pages have already been faulted in by
// writing `filler`'s items to them.
pub fn warm_list<T: Owned>(count: Size, filler: fn() -> T) -> List<T> {
  var list = List.filled_by(count, _ => filler())
  list.clear()
  list
}
