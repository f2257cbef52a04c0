// Makes the lists that grow with the number of names, so that their memory goes back to the system
// as soon as they're freed.
//
// Stet's runtime keeps a freed list of up to 32 MiB for reuse. A growing catalogue's lists are
// always too small to be reused, so they'd pile up, and later requests would go over the limit on
// memory. So each gets more room than the runtime keeps. Room that's never written takes no memory.

const most_bytes_kept = 32 << 20

// Smaller lists can reuse each other's memory whatever their sizes are, so they don't pile up.
const least_bytes_returned = 1 << 20

// The size of one item, in bytes.
type ItemSize = Int where 1 <= it <= 32

// Returns an empty list that `count` items can be added to without moving it.
pub fn reserved<T: Any>(count: Size, item_size: ItemSize) -> List<T> {
  claim result.is_empty()

  var list = List<T>()
  list.reserve(capacity_for(count, item_size))
  list
}

// `zero` has to be all zero bytes, since any other value would be written to all of the room.
pub fn zeros<T: Copy>(count: Size, zero: T, item_size: ItemSize) -> List<T> {
  claim result.size == count

  var list = List.filled(capacity_for(count, item_size), zero)
  list.truncate(count)
  list
}

fn capacity_for(count: Size, item_size: ItemSize) -> Size {
  if count * item_size < least_bytes_returned { return count }
  max(count, most_bytes_kept / item_size + 1)
}
