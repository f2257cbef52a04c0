// Why the two names beside a gap settle a lookup.

part of search

proof fn shares_what_both_sides_do(a: [u8], b: [u8], c: [u8], query: [u8]) {
  require not b.less(a), not c.less(b)
  claim shared_size(b, query) >= min(shared_size(a, query), shared_size(c, query))
}

proof fn gap_divides(names: [[u8]], places: [Place], query: [u8], edge: Edge, gap: Gap) {
  claim if is_sorted(names, places) and is_gap(names, places, query, edge, gap) {
    every at, place in places {
      (at < gap.at) == goes_before(edge, place.index, names[place.index], query)
    }
  }

  if is_sorted(names, places) and is_gap(names, places, query, edge, gap) {
    sorted.are_ordered(names, places)
  }
}

proof fn neighbours_match_best(names: [[u8]], places: [Place], query: [u8], gap: Gap) {
  spec best = max(gap.shared_before, gap.shared_after)
  claim if is_sorted(names, places) and is_gap(names, places, query, :start, gap) {
    is_best_match(names, query, best)
  }

  if is_sorted(names, places) and is_gap(names, places, query, :start, gap) {
    sorted.have_each_name(names, places)
    prove every at in 0..places.size { shared_size(names[places[at].index], query) <= best } by {
      name = names[places[at].index]
      if at < gap.at {
        shares_what_both_sides_do(name, names[places[gap.at - 1].index], query, query)
      } else {
        shares_what_both_sides_do(query, names[places[gap.at].index], name, query)
      }
    }
  }
}
