// Why a group that's sorted by its cached forms, and then by the rest of its lookalikes, is a run.

part of groups

// The key that an unmarked slot stands for.
spec fn key_in(slot: Slot, skip: Int) -> Int {
  (skip + cache.reach - top_in(slot)) * 512
    + if byte_in(slot) == 0 { 256 } else { 255 - byte_in(slot) }
}

// Forms that differ give the names' order and key. Names with equal forms share at least those.
proof fn forms_decide(a: [u8], b: [u8], skip: Int) {
  spec (a_form, b_form) = (form_of(a, skip), form_of(b, skip))
  spec shared = shared_size(a_form, b_form)

  require 0 <= skip <= shared_size(a, b)

  claim skip + shared <= shared_size(a, b)
  claim if a_form.less(b_form) {
    a.less(b)
      and shared < b_form.size
      and b_form[shared] != 0
      and order.key_after(a, b) == (skip + shared) * 512 + 255 - b_form[shared]
  }
}

spec fn is_sorted_by_form(names: [[u8]], skip: Int, sorted: [Slot]) -> Bool {
  skip >= 0
    and share_a_stem(names, skip)
    and sorted.size == names.size > 0
    and index_in(sorted[0]) < names.size
    and every at in 1..sorted.size { is_linked(forms_of(names, skip), sorted, at) }
}

// Whether the lookalikes before `end` are in order. Each place still has a name of the same form.
spec fn is_finished_to(names: [[u8]], skip: Int, sorted: [Slot], run: [Entry], end: Int) -> Bool {
  run.size == sorted.size
    and every at in 0..run.size { is_place_kept(names, skip, sorted, run, end, at) }
}

spec fn is_place_kept(
  names: [[u8]],
  skip: Int,
  sorted: [Slot],
  run: [Entry],
  end: Int,
  at: Int,
) -> Bool {
  spec forms = forms_of(names, skip)
  0 <= at < min(run.size, sorted.size)
    and run[at].index < names.size
    and index_in(sorted[at]) < names.size
    and forms[run[at].index] == forms[index_in(sorted[at])]
    and ((at < end and end > 1) or run[at].index == index_in(sorted[at]))
    and (at == 0
      or if at < end and byte_in(sorted[at]) == 0 {
        follows(names, run[at - 1].index, run[at])
      } else {
        run[at].key == key_in(sorted[at], skip)
      })
}

// Whether the entries are in the order of their indexes, and each but the first says that it ends
// after some bytes that they all share.
spec fn are_lookalikes(names: [[u8]], run: [Entry]) -> Bool {
  run.size >= 2
    and (every entry in run { entry.index < names.size })
    and (every at in 1..run.size { run[at].key == run[1].key / 512 * 512 + 256 })
    and every i in 0..run.size {
      every j in 0..run.size {
        run[1].key / 512 <= shared_size(names[run[i].index], names[run[j].index])
          and (i >= j or run[i].index < run[j].index)
      }
    }
}

spec fn is_resorted(names: [[u8]], was: [Entry], run: [Entry]) -> Bool {
  run.size == was.size > 0
    and run[0].key == was[0].key
    and (every entry in run { holds(was, entry.index) })
    and every at in 1..run.size { follows(names, run[at - 1].index, run[at]) }
}

proof fn ended_slot_is_equal(names: [[u8]], skip: Int, sorted: [Slot], at: Int) {
  spec forms = forms_of(names, skip)

  require is_sorted_by_form(names, skip, sorted), 0 < at < sorted.size, byte_in(sorted[at]) == 0

  claim index_in(sorted[at - 1]) < index_in(sorted[at]) < names.size
  claim forms[index_in(sorted[at - 1])] == forms[index_in(sorted[at])]
  claim key_in(sorted[at], skip) == (skip + forms[index_in(sorted[at])].size) * 512 + 256

  forms_decide(names[index_in(sorted[at - 1])], names[index_in(sorted[at])], skip)
}

proof fn ended_slots_are_equal(names: [[u8]], skip: Int, sorted: [Slot], start: Int, last: Int) {
  spec forms = forms_of(names, skip)

  require is_sorted_by_form(names, skip, sorted), 0 <= start < last < sorted.size
  require every at in start + 1..=last { byte_in(sorted[at]) == 0 }

  claim index_in(sorted[start]) < index_in(sorted[last]) < names.size
  claim forms[index_in(sorted[start])] == forms[index_in(sorted[last])]

  decreases last

  ended_slot_is_equal(names, skip, sorted, last)
  if start + 1 < last { ended_slots_are_equal(names, skip, sorted, start, last - 1) }
}

// Whether `start..end` is the first stretch of lookalikes that isn't done.
spec fn is_next_stretch(sorted: [Slot], done: Int, start: Int, end: Int) -> Bool {
  done >= 1
    and (start >= done or (done == 1 and start == 0))
    and start + 2 <= end <= sorted.size
    and (end == sorted.size or byte_in(sorted[end]) != 0)
    and (every at in done..=start { byte_in(sorted[at]) != 0 })
    and every at in start + 1..end { byte_in(sorted[at]) == 0 }
}

proof fn lookalikes_are_found(
  names: [[u8]],
  skip: Int,
  sorted: [Slot],
  run: [Entry],
  done: Int,
  start: Int,
  end: Int,
) {
  spec forms = forms_of(names, skip)

  require is_sorted_by_form(names, skip, sorted), is_finished_to(names, skip, sorted, run, done)
  require is_next_stretch(sorted, done, start, end)

  claim are_lookalikes(names, run[start..end])
  claim every at in start..end {
    run[at].index < names.size and forms[run[at].index] == forms[run[start].index]
  }

  form = forms[run[start].index]
  prove every at in start + 1..end {
    forms[run[at].index] == form and run[at].key == (skip + form.size) * 512 + 256
  } by {
    ended_slot_is_equal(names, skip, sorted, at)
  }

  prove every i in start..end {
    every j in start..end {
      skip + form.size <= shared_size(names[run[i].index], names[run[j].index])
        and (i >= j or run[i].index < run[j].index)
    }
  } by {
    if i < j { ended_slots_are_equal(names, skip, sorted, i, j) }
  }
}

proof fn lookalikes_are_finished(
  names: [[u8]],
  skip: Int,
  sorted: [Slot],
  was: [Entry],
  run: [Entry],
  done: Int,
  start: Int,
  end: Int,
) {
  require is_sorted_by_form(names, skip, sorted), is_finished_to(names, skip, sorted, was, done)
  require is_next_stretch(sorted, done, start, end), run.size == was.size
  require is_resorted(names, was[start..end], run[start..end])
  require every at in 0..run.size { start <= at < end or run[at] == was[at] }

  claim is_finished_to(names, skip, sorted, run, end)

  lookalikes_are_found(names, skip, sorted, was, done, start, end)
}

proof fn all_are_finished(names: [[u8]], skip: Int, sorted: [Slot], run: [Entry], end: Int) {
  require is_sorted_by_form(names, skip, sorted), is_finished_to(names, skip, sorted, run, end)
  require end >= 1, every at in end..sorted.size { byte_in(sorted[at]) != 0 }
  claim run[0].index < names.size
  claim every at in 1..run.size { follows(names, run[at - 1].index, run[at]) }

  prove every at in 1..run.size { follows(names, run[at - 1].index, run[at]) } by {
    prove is_linked(forms_of(names, skip), sorted, at)
    forms_decide(names[run[at - 1].index], names[run[at].index], skip)
  }
}

proof fn equal_lookalikes(names: [[u8]], run: [Entry]) {
  require are_lookalikes(names, run),
    every entry in run { names[entry.index].size == run[1].key / 512 }
  claim is_resorted(names, run, run)
}

// Whether `entry` is the whole name's entry for `rest`, which left out the first `seen` bytes.
spec fn is_put_back(names: [[u8]], indexes: [Size], seen: Int, rest: Entry, entry: Entry) -> Bool {
  spec shared = seen + rest.key / 512
  rest.index < indexes.size
    and entry.index == indexes[rest.index] < names.size
    and entry.key == shared * 512 + 255 - order.byte_at(names[entry.index], shared)
}

proof fn rests_decide(
  names: [[u8]],
  was: [Entry],
  indexes: [Size],
  rests: [[u8]],
  sorted: [Entry],
  run: [Entry],
) {
  spec seen = was[1].key / 512

  require are_lookalikes(names, was), indexes.size == was.size, rests.size == was.size
  require sorted.size == was.size, run.size == was.size, is_run(rests, sorted)
  require every at in 0..was.size {
    indexes[at] == was[at].index and rests[at] == names[was[at].index][seen..]
  }

  require run[0].key == was[0].key, run[0].index == indexes[sorted[0].index]
  require every at in 1..run.size { is_put_back(names, indexes, seen, sorted[at], run[at]) }

  claim is_resorted(names, was, run)

  prove every at in 1..run.size { follows(names, run[at - 1].index, run[at]) } by {
    prove follows(rests, sorted[at - 1].index, sorted[at])
    order.stem_is_ignored(names[run[at - 1].index], names[run[at].index], seen)
  }
}
