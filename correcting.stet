// Moves an edited name to where its new spelling belongs. The places are copied without it, and a
// search finds its gap among those. So the search never meets the one name that's out of order.

import ./checking
import ./prefixsort { Place, Refusal }
import ./search { Gap }

// `items` are just those that the places cover.
pub fn correct<T: Any>(
  items: [T],
  name_of: pure fn(T) -> [u8],
  places: [Place],
  edited: Size,
) -> List<Place> fails Refusal {
  require places.size == items.size

  if edited >= places.size { fail :edited_index_too_large }
  checking.refuse_bad_indexes(places)

  from = places.find_where(place => place.index == edited) else panic("each index has a place")
  var out = without(places, from)

  // Equal names are in the order of their indexes, so unlike a batch's name, this one may have to
  // go before some of its equals.
  gap = search.find_gap(items, name_of, out, name_of(items[edited]), :own_index(edited))
  put_in(edit out, edited, gap)
  out
}

// Copies the places, apart from the one at `from`.
fn without(places: [Place], from: Size) -> List<Place> {
  require from < places.size

  // This leaves room to put the name back, since growing the list would pass the limit on memory.
  var others = List<Place>()
  others.reserve(places.size)
  others.extend(places[..from])
  others.extend(places[from + 1..])

  // The two names that become neighbours share just the bytes that both shared with the old
  // spelling.
  if from < others.size {
    others[from].shared = min(others[from].shared, places[from].shared)
  }

  others
}

fn put_in(edit places: List<Place>, index: Size, gap: Gap) {
  require gap.at <= places.size

  if gap.at < places.size { places[gap.at].shared = gap.shared_after }
  places.insert(gap.at, Place { index, shared: gap.shared_before })
}
