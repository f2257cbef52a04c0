// Moves an edited name to where its new spelling belongs. The places are copied without it, and a
// search finds its gap among those. So the search never meets the one name that's out of order.

part proofs/correcting

import ./checking
import ./lists
import ./order { names_of, shared_size }
import ./prefixsort { Place, Refusal }
import ./search { Gap, is_gap }
import ./sorted { has_each_once, is_chain, is_sorted }

// `items` are just those that the places cover.
pub fn correct<T: Any>(
  items: [T],
  name_of: pure fn(T) -> [u8],
  places: [Place],
  edited: Size,
) -> List<Place> fails Refusal {
  spec names = names_of(items, name_of)
  require places.size == items.size
  claim if edited >= places.size { fails :edited_index_too_large }
  claim if succeeds {
    has_each_once(places) and result.size == places.size and has_each_once(result)
  }

  claim if succeeds {
    other_indexes(result, edited) == other_indexes(places, edited)
  }

  claim every before: [[u8]] {
    if is_sorted(before, places) and differ_only_at(before, names, edited) {
      succeeds and is_sorted(names, result)
    }
  }

  if edited >= places.size { fail :edited_index_too_large }
  prove every before: [[u8]] {
    if is_sorted(before, places) { has_each_once(places) }
  } by {
    sorted.are_ordered(before, places)
  }

  checking.refuse_bad_indexes(places)

  proof pigeonhole_in_range(places, place => place.index, 0, places.size)
  from = places.find_where(place => place.index == edited) else panic("each index has a place")
  var out = without(places, from)
  spec others = out
  proof others_are_still_right(names, places, from, others)

  // Equal names are in the order of their indexes, so unlike a batch's name, this one may have to
  // go before some of its equals.
  gap = search.find_gap(items, name_of, out, name_of(items[edited]), :own_index(edited))
  put_in(edit out, edited, gap)
  proof gap_is_filled(names, others, edited, gap, out)
  proof others_keep_their_order(places, from, others, gap, out)
  out
}

// Copies the places, apart from the one at `from`.
fn without(places: [Place], from: Size) -> List<Place> {
  require from < places.size
  claim is_without(places, from, result)

  // This leaves room to put the name back, since growing the list would pass the limit on memory.
  var others = lists.reserved<Place>(places.size)
  others.extend(places[..from])
  others.extend(places[from + 1..])

  // The two names that become neighbours share just the bytes that both shared with the old
  // spelling.
  if from < others.size {
    others[from].shared = min(others[from].shared, places[from].shared)
  }

  others
}

fn put_in(edit places: List<Place>, index: Size, gap: Gap) {
  require gap.at <= places.size
  claim is_put_in(old places, index, gap, places)

  if gap.at < places.size { places[gap.at].shared = gap.shared_after }
  places.insert(gap.at, Place { index, shared: gap.shared_before })
}
