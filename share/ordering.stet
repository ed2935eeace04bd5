// Moves the item that has this id to just before another, or to the end if `before` is none. A drop
// may come from a screen that's out of date, so if either item has gone, nothing moves.
pub fn move<T>(edit items: List<T>, id: Int, before: Int?, id_of: fn(T) -> Int) {
  claim is_permutation(items, old items)

  from = items.find_where(item => id_of(item) == id) else return
  gap = match before {
    some(next) => items.find_where(item => id_of(item) == next) else return
    none => items.size
  }

  moved = items.remove(from)
  items.insert(if gap > from { gap - 1 } else { gap }, moved)
}
