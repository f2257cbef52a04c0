// Adds a batch to places that are sorted already. The batch is sorted by itself, a search finds
// each new name's gap among the old places, and the old places are copied around the new ones. Only
// the searches read any old names.

import parallel
import ./checking
import ./prefixsort { Place, Refusal, sort_by }
import ./search { Gap }

// A batch that's more than one part in this many of the whole list is sorted afresh with the rest.
// Inserting takes several more words for each new name, and this keeps those within the sort's
// limit on memory.
pub const parts_per_batch = 16

pub fn add<T: Any>(items: [T], name_of: pure fn(T) -> [u8], places: [Place]) -> List<Place>
    fails Refusal {
  old_items = checking.covered(items, places)
  checking.refuse_bad_indexes(places)
  if items.size - old_items.size > items.size / parts_per_batch { return sort_by(items, name_of) }

  insert(items, name_of, places)
}

fn insert<T: Any>(items: [T], name_of: pure fn(T) -> [u8], places: [Place]) -> List<Place>
    fails Refusal {
  (old_items, new_items) = (items[..places.size], items[places.size..])
  batch = sort_by(new_items, name_of)
  gaps = parallel.map(batch, place => {
    search.find_gap(old_items, name_of, places, name_of(new_items[place.index]), :end_of_name)
  })

  weave(places, batch, gaps)
}

// Puts each of the batch's places in its gap. The batch's indexes count from its own first name.
fn weave(places: [Place], batch: [Place], gaps: [Gap]) -> List<Place> fails Refusal {
  var out = List<Place>(), copied: Size = 0, next_shared: Size = 0
  out.reserve(places.size + batch.size)
  for k, gap in gaps {
    if gap.at < copied { fail :out_of_order }

    shared = if gap.at == copied { batch[k].shared } else { gap.shared_before }
    copy_stretch(places[copied..gap.at], next_shared, edit out)
    out.push(Place { index: places.size + batch[k].index, shared })
    copied = gap.at
    next_shared = gap.shared_after
  }

  copy_stretch(places[copied..], next_shared, edit out)
  out
}

// Of a stretch of old places, only the first has a new name before it.
fn copy_stretch(stretch: [Place], first_shared: Size, edit out: List<Place>) {
  first = stretch.first() else return
  out.push(Place { index: first.index, shared: first_shared })
  out.extend(stretch[1..])
}
