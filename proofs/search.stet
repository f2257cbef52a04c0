// Why the two names beside a gap settle a lookup.

part of search

proof fn shares_what_both_sides_do(a: [u8], b: [u8], c: [u8], query: [u8]) {
  require not b.less(a), not c.less(b)
  claim shared_size(b, query) >= min(shared_size(a, query), shared_size(c, query))

  order.first_difference_decides(a, b)
  order.first_difference_decides(b, c)
}

proof fn earlier_goes_before(edge: Edge, a: [u8], b: [u8], query: [u8]) {
  require not b.less(a), goes_before(edge, b, query)
  claim goes_before(edge, a, query)

  if not a.less(query) { shares_what_both_sides_do(query, a, b, query) }
}

proof fn gap_divides(names: [[u8]], places: [Place], query: [u8], edge: Edge, gap: Gap) {
  claim if is_sorted(names, places) and is_gap(names, places, query, edge, gap) {
    every at, place in places {
      (at < gap.at) == goes_before(edge, names[place.index], query)
    }
  }

  if is_sorted(names, places) and is_gap(names, places, query, edge, gap) {
    sorted.are_ordered(names, places)
    prove every at in 0..gap.at { goes_before(edge, names[places[at].index], query) } by {
      earlier_goes_before(edge, names[places[at].index], names[places[gap.at - 1].index], query)
    }

    prove every at in gap.at..places.size {
      not goes_before(edge, names[places[at].index], query)
    } by {
      if goes_before(edge, names[places[at].index], query) {
        earlier_goes_before(edge, names[places[gap.at].index], names[places[at].index], query)
      }
    }
  }
}

proof fn neighbours_match_best(names: [[u8]], places: [Place], query: [u8], gap: Gap) {
  spec best = max(gap.shared_before, gap.shared_after)
  claim if is_sorted(names, places) and is_gap(names, places, query, :start, gap) {
    is_best_match(names, query, best)
  }

  if is_sorted(names, places) and is_gap(names, places, query, :start, gap) {
    sorted.are_ordered(names, places)
    sorted.have_each_name(names, places)
    prove every at in 0..places.size { shared_size(names[places[at].index], query) <= best } by {
      name = names[places[at].index]
      if at < gap.at {
        shares_what_both_sides_do(name, names[places[gap.at - 1].index], query, query)
      } else {
        shares_what_both_sides_do(query, names[places[gap.at].index], name, query)
      }
    }

    prove every index in 0..names.size { shared_size(names[index], query) <= best } by {
      prove any place in places { place.index == index }
    }
  }
}
