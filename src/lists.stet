// Edits that move a list's items just once, and in place.

// Puts `items` in place of `list[from..to]`.
pub inline fn splice<T: Plain>(edit list: List<T>, from: Int, to: Int, items: [T]) {
  require 0 <= from <= to <= list.size

  end = from + items.size
  rest = list.size - to
  if end != to {
    if end > to { list.grow_by(end - to, items[0]) }
    list.copy_items(to, end, rest)
    list.truncate(end + rest)
  }

  for i, item in items { list[from + i] = item }
}
