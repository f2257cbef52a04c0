// Why taking one name out and putting it in its gap gives the whole order.

part of correcting

// Whether two lists have the same names, apart from the one at `edited`, which may be anything.
pub spec fn differ_only_at(before: [[u8]], names: [[u8]], edited: Int) -> Bool {
  0 <= edited < names.size
    and before.size == names.size
    and every index in 0..names.size { index == edited or before[index] == names[index] }
}

spec fn indexes(places: [Place]) -> [Int] { places.map(place => Int(place.index)) }

// The indexes of all the names but one, in the places' order.
pub spec fn other_indexes(places: [Place], edited: Int) -> [Int] {
  indexes(places).filter(index => index != edited)
}

// Whether `others` is the places without the one at `from`, and the next has the lesser length.
spec fn is_without(places: [Place], from: Int, others: [Place]) -> Bool {
  0 <= from < places.size
    and others.size == places.size - 1
    and (every at in 0..from { others[at] == places[at] })
    and every at in from..others.size {
      others[at].index == places[at + 1].index
        and others[at].shared
          == if at == from {
            min(places[at].shared, places[at + 1].shared)
          } else {
            places[at + 1].shared
          }
    }
}

// Whether `out` is `others` with one more index in the gap, and the gap's lengths on either side.
spec fn is_put_in(others: [Place], index: Int, gap: Gap, out: [Place]) -> Bool {
  gap.at <= others.size
    and out.size == others.size + 1
    and (every at in 0..gap.at { out[at] == others[at] })
    and out[gap.at].index == index
    and out[gap.at].shared == gap.shared_before
    and every at in gap.at + 1..out.size {
      out[at].index == others[at - 1].index
        and out[at].shared
          == if at == gap.at + 1 { gap.shared_after } else { others[at - 1].shared }
    }
}

proof fn ends_share_the_lesser(a: [u8], b: [u8], c: [u8]) {
  require not b.less(a), not c.less(b)
  claim shared_size(a, c) == min(shared_size(a, b), shared_size(b, c))
}

proof fn others_are_still_right(names: [[u8]], places: [Place], from: Int, others: [Place]) {
  require is_without(places, from, others), has_each_once(places)
  claim every before: [[u8]] {
    if is_sorted(before, places) and differ_only_at(before, names, places[from].index) {
      is_chain(names, others)
    }
  } by {
    if 0 < from < others.size {
      ends_share_the_lesser(
        before[places[from - 1].index],
        before[places[from].index],
        before[places[from + 1].index],
      )
    }
  }
}

proof fn gap_is_filled(names: [[u8]], others: [Place], edited: Size, gap: Gap, out: [Place]) {
  require is_put_in(others, edited, gap, out), edited < names.size
  require every place in others { place.index != edited }
  claim if is_chain(names, others)
      and is_gap(names, others, names[edited], :own_index(edited), gap) {
    is_chain(names, out)
  }
}

proof fn filter_ignores(rest: [Int], at: Int, edited: Int) {
  require 0 <= at <= rest.size
  claim (rest[..at] + [edited] + rest[at..]).filter(index => index != edited)
    == rest.filter(index => index != edited)
}

proof fn others_keep_their_order(
  places: [Place],
  from: Int,
  others: [Place],
  gap: Gap,
  out: [Place],
) {
  require is_without(places, from, others), is_put_in(others, places[from].index, gap, out)

  spec edited = places[from].index
  claim other_indexes(out, edited) == other_indexes(places, edited)

  rest = indexes(others)

  // Both lists are the rest with the edited index put in somewhere, and the filter takes it out.
  prove indexes(places) == rest[..from] + [edited] + rest[from..]
  prove indexes(out) == rest[..gap.at] + [edited] + rest[gap.at..]
  filter_ignores(rest, from, edited)
  filter_ignores(rest, gap.at, edited)
}
