// The terms and lemmas for the claims about runs.

part of runs

pub spec fn index_before(run: [Entry], at: Int) -> Int {
  if 0 < at <= run.size { run[at - 1].index } else { -1 }
}

pub spec fn name_or_empty(names: [[u8]], index: Int) -> [u8] {
  if 0 <= index < names.size { names[index] } else { [] }
}

// Whether an entry's name isn't before `base`, and its key has that base.
pub spec fn has_base(names: [[u8]], base: [u8], entry: Entry) -> Bool {
  entry.index < names.size
    and not names[entry.index].less(base)
    and entry.key == key_after(base, names[entry.index])
}

pub spec fn holds(run: [Entry], index: Int) -> Bool {
  any entry in run { entry.index == index }
}

pub spec fn are_apart(a: [Entry], b: [Entry]) -> Bool {
  every x in a {
    every y in b { x.index != y.index }
  }
}

// Whether a stretch of the entries is a run of the names that have that stretch's indexes.
pub spec fn is_run_of_range(names: [[u8]], entries: [Entry], start: Int, end: Int) -> Bool {
  0 <= start < end <= entries.size and every at in start..end {
    start <= entries[at].index < end
      and follows(names, if at == start { -1 } else { entries[at - 1].index }, entries[at])
  }
}

pub spec fn are_runs(names: [[u8]], entries: [Entry], bounds: [Int]) -> Bool {
  every k in 0..bounds.size - 1 { is_run_of_range(names, entries, bounds[k], bounds[k + 1]) }
}

// Marks are like a run, but may repeat.
pub spec fn are_marks(names: [[u8]], marks: [Entry]) -> Bool {
  every at in 0..marks.size {
    has_base(names, name_or_empty(names, index_before(marks, at)), marks[at])
      and not precedes(names, marks[at].index, index_before(marks, at))
  }
}

pub spec fn is_rank(names: [[u8]], run: [Entry], mark: Int, rank: Int) -> Bool {
  0 <= rank <= run.size
    and every at in 0..run.size { (at < rank) == precedes(names, run[at].index, mark) }
}

pub proof fn bounds_rise(bounds: [Int]) {
  require every k in 0..bounds.size - 1 { bounds[k] < bounds[k + 1] }
  claim every j in 0..bounds.size {
    every i in 0..j { bounds[i] < bounds[j] }
  }
}

pub proof fn run_is_ordered(names: [[u8]], run: [Entry]) {
  require is_run(names, run)
  claim every j in 0..run.size {
    every i in 0..j { precedes(names, run[i].index, run[j].index) }
  }
}

pub proof fn marks_are_ordered(names: [[u8]], marks: [Entry], i: Int, j: Int) {
  require are_marks(names, marks), 0 <= i <= j < marks.size
  claim marks[i].index < names.size
    and marks[j].index < names.size
    and not precedes(names, marks[j].index, marks[i].index)
  decreases j

  if i < j { marks_are_ordered(names, marks, i, j - 1) }
}
