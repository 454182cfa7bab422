// Edits that move a list's items just once, and in place.

// Puts `items` in place of `list[from..to]`.
pub inline fn splice<T: Plain>(edit list: List<T>, from: Int, to: Int, items: [T]) {
  require 0 <= from <= to <= list.size
  claim identical(list, (old list)[..from] + items + (old list)[to..])

  if items.is_empty() { return list.remove_range(from, to) }
  move_tail(edit list, to, from + items.size, items[0])
  for i, item in items { list[from + i] = item }
}

// Grows or shrinks the list, so that the items from `from` on start at `to`. Any room that this
// makes is left for the caller to fill.
pub inline fn move_tail<T: Plain>(edit list: List<T>, from: Int, to: Size, filler: T) {
  require 0 <= from <= list.size
  claim list.size == to + (old list).size - from
  claim identical(list[..min(from, to)], (old list)[..min(from, to)])
  claim identical(list[to..], (old list)[from..])

  if from == to { return }
  count = list.size - from
  list.grow_to(to + count, filler)
  list.copy_items(from, to, count)
  list.truncate(to + count)
}
