// Adds a batch to places that are sorted already. The batch is sorted by itself, a search finds
// each new name's gap among the old places, and the old places are copied around the new ones. Only
// the searches read any old names.

part proofs/adding

import parallel
import ./checking
import ./lists
import ./order { names_of, precedes, shared_size }
import ./prefixsort { Place, Refusal, sort_by }
import ./search { Gap, is_gap }
import ./sorted { has_each_once, is_chain, is_sorted }

// A batch that's more than one part in this many of the whole list is sorted afresh with the rest.
// Inserting takes several more words for each new name, and this keeps those within the sort's
// limit on memory.
pub const parts_per_batch = 16

// A parallel loop returns its answers in a list of its own, which lists.stet doesn't make. For a
// whole batch, that list could be one that the runtime keeps once it's freed, and those would pile
// up. So `find_gaps` searches in stretches of this many names, whose lists are small enough to
// reuse each other's memory.
const searches_at_once = 32 * 1024

pub fn add<T: Any>(items: [T], name_of: pure fn(T) -> [u8], places: [Place]) -> List<Place>
    fails Refusal {
  spec names = names_of(items, name_of)
  claim if places.size > items.size { fails :too_many_places }
  claim if succeeds {
    has_each_once(places) and result.size == items.size and has_each_once(result)
  }

  claim if places.size <= items.size and is_sorted(names[..places.size], places) {
    succeeds and is_sorted(names, result)
  }

  old_items = checking.covered(items, places)
  prove if is_sorted(names[..places.size], places) { has_each_once(places) } by {
    sorted.are_ordered(names[..places.size], places)
  }

  checking.refuse_bad_indexes(places)
  if items.size - old_items.size > items.size / parts_per_batch { return sort_by(items, name_of) }

  insert(items, name_of, places)
}

fn insert<T: Any>(items: [T], name_of: pure fn(T) -> [u8], places: [Place]) -> List<Place>
    fails Refusal {
  spec names = names_of(items, name_of)
  require places.size <= items.size
  claim if succeeds and has_each_once(places) {
    result.size == items.size and has_each_once(result)
  }

  claim if is_sorted(names[..places.size], places) { succeeds and is_sorted(names, result) }

  (old_items, new_items) = (items[..places.size], items[places.size..])
  batch = sort_by(new_items, name_of)
  proof sorted.are_ordered(names[places.size..], batch)
  gaps = find_gaps(old_items, new_items, name_of, places, batch)
  prove if is_sorted(names[..places.size], places) { are_gaps(names, places, batch, gaps) }
  weave(places, batch, gaps)
}

// Returns the gap among the old places for each of the batch's.
fn find_gaps<T: Any>(
  old_items: [T],
  new_items: [T],
  name_of: pure fn(T) -> [u8],
  places: [Place],
  batch: [Place],
) -> List<Gap> fails Refusal {
  spec old_names = names_of(old_items, name_of)
  spec new_names = names_of(new_items, name_of)
  proved require every place in batch { place.index < new_items.size }
  claim if succeeds {
    result.size == batch.size and every gap in result { gap.at <= places.size }
  }

  claim if is_chain(old_names, places) {
    succeeds and every k, gap in result {
      is_gap(old_names, places, new_names[batch[k].index], :end_of_name, gap)
    }
  }

  var gaps = lists.reserved<Gap>(batch.size)
  while gaps.size < batch.size {
    invariant gaps.size <= batch.size and every gap in gaps { gap.at <= places.size }
    invariant if is_chain(old_names, places) {
      every k, gap in gaps {
        is_gap(old_names, places, new_names[batch[k].index], :end_of_name, gap)
      }
    }

    decreases batch.size - gaps.size

    stretch = batch[gaps.size..].first_items(searches_at_once)
    found = parallel.filled_by(stretch.size, k => {
      if stretch.get(k + 1) is some(next) { new_items.prefetch(next.index) }
      name = name_of(new_items[stretch[k].index])
      search.find_gap(old_items, name_of, places, name, :end_of_name)
    })

    gaps.extend(found)
  }

  gaps
}

// Puts each of the batch's places in its gap. The batch's indexes count from its own first name.
fn weave(places: [Place], batch: [Place], gaps: [Gap]) -> List<Place> fails Refusal {
  proved require gaps.size == batch.size, every gap in gaps { gap.at <= places.size }
  proved require has_each_once(batch)
  claim if succeeds { result.size == places.size + batch.size }
  claim if succeeds and has_each_once(places) { has_each_once(result) }
  claim every names: [[u8]] {
    if are_gaps(names, places, batch, gaps) { succeeds and is_sorted(names, result) }
  }

  var out = lists.reserved<Place>(places.size + batch.size)
  var copied: Size = 0, next_shared: Size = 0
  for k, gap in gaps {
    invariant copied == if k == 0 { 0 } else { gaps[k - 1].at }
    invariant next_shared == if k == 0 { 0 } else { gaps[k - 1].shared_after }
    invariant out.size == copied + k
    invariant k == 0 or out[out.size - 1].index == places.size + batch[k - 1].index
    invariant if has_each_once(places) { are_apart(out, places, copied, batch, k) }
    invariant every names: [[u8]] {
      if are_gaps(names, places, batch, gaps) { is_chain(names, out) }
    }

    proof gaps_are_in_order(places, batch, gaps, k)
    if gap.at < copied { fail :out_of_order }

    shared = if gap.at == copied { batch[k].shared } else { gap.shared_before }
    spec before = out
    copy_stretch(places[copied..gap.at], next_shared, edit out)
    proof stretch_follows(places, batch, gaps, k, copied, gap.at, next_shared, before, out)
    out.push(Place { index: places.size + batch[k].index, shared })
    copied = gap.at
    next_shared = gap.shared_after
  }

  copy_stretch(places[copied..], next_shared, edit out)
  out
}

// Of a stretch of old places, only the first has a new name before it.
fn copy_stretch(stretch: [Place], first_shared: Size, edit out: List<Place>) {
  claim is_extended(old out, stretch, first_shared, out)

  first = stretch.first() else return
  out.push(Place { index: first.index, shared: first_shared })
  out.extend(stretch[1..])
}
