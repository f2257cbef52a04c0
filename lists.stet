// Makes the lists that grow with the number of names, so that their memory goes back to the system
// as soon as they're freed.
//
// Stet's runtime keeps a freed list of up to 32 MiB for reuse. A growing catalogue's lists are
// always too small to be reused, so they'd pile up, and later requests would go over the limit on
// memory. So each gets more room than the runtime keeps. Room that's never written takes no memory.

import type_parts { Slice }

const most_bytes_kept = 32 << 20

// Smaller lists can reuse each other's memory whatever their sizes are, so they don't pile up.
pub const least_bytes_returned = 1 << 20

type ItemSize = Int where 1 <= it <= 32

// What such a list can hold. A package can't ask Stet how large a type is, so each of ours says so
// beside its declaration, and lists.tests checks that it's true.
pub trait Item { const size_in_bytes: ItemSize }

// An item with a value that's all zero bytes. Any other value would be written to all of the room.
pub trait Zeroable: Item + Copy { const zero: Self }

// A slice is an address and a length.
Slice<T> is Item { size_in_bytes = 16 }
Int is Item { size_in_bytes = 8 }

u32 is Item, Zeroable {
  size_in_bytes = 4
  zero = 0
}

// Returns an empty list that `count` items can be added to without moving it.
pub fn reserved<T: Item>(count: Size) -> List<T> {
  claim result.is_empty()

  var list = List<T>()
  list.reserve(capacity_for(count, T.size_in_bytes))
  list
}

pub fn zeros<T: Zeroable>(count: Size) -> List<T> {
  claim result.size == count

  var list = List.filled(capacity_for(count, T.size_in_bytes), T.zero)
  list.truncate(count)
  list
}

fn capacity_for(count: Size, item_size: ItemSize) -> Size {
  if count * item_size < least_bytes_returned { return count }
  max(count, most_bytes_kept / item_size + 1)
}
