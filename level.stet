// One level of the lanes' sort (lanes.stet), as a single merge would do it. The lanes are proved to
// write what that merge does. None of this is compiled.
//
// The left stream is the first half of the runs, and the right stream is the last half. Both are
// sorted by the number of a run's pair, and then by name.

import ./cache { are_forms, cached_byte }
import ./order { precedes }
import ./slots {
  Slot, byte_in, has_base, index_in, is_moved_on, is_safe, is_tie, run_start, unmarked,
}

pub spec fn is_start(forms: [[u8]], slot: Slot) -> Bool {
  slot >= run_start
    and index_in(slot) < forms.size
    and byte_in(slot) == cached_byte(forms[index_in(slot)], 0)
}

// Whether a slot may come right after the name at index `before`.
pub spec fn follows(forms: [[u8]], before: Int, slot: Slot) -> Bool {
  precedes(forms, before, index_in(slot))
    and has_base(forms, forms[before], slot)
    and slot < run_start
}

pub spec fn is_linked(forms: [[u8]], slots: [Slot], at: Int) -> Bool {
  0 < at < slots.size and follows(forms, index_in(slots[at - 1]), slots[at])
}

pub spec fn is_rising(bounds: [u32]) -> Bool {
  every j in 0..bounds.size {
    every i in 0..j { bounds[i] < bounds[j] }
  }
}

pub spec fn is_bound(bounds: [u32], at: Int) -> Bool {
  any bound in bounds { bound == at }
}

pub spec fn is_in_a_run(forms: [[u8]], slots: [Slot], bounds: [u32], at: Int) -> Bool {
  0 <= at < slots.size
    and if is_bound(bounds, at) { is_start(forms, slots[at]) } else { is_linked(forms, slots, at) }
}

// Whether the slots have each of the names once, in runs with these bounds.
pub spec fn are_runs(forms: [[u8]], slots: [Slot], bounds: [u32]) -> Bool {
  bounds.size >= 2
    and bounds[0] == 0
    and bounds[bounds.size - 1] == forms.size <= slots.size
    and is_rising(bounds)
    and (every at in 0..forms.size { is_in_a_run(forms, slots, bounds, at) })
    and every j in 0..forms.size {
      every i in 0..j { index_in(slots[i]) != index_in(slots[j]) }
    }
}

pub spec data Level { forms: List<List<u8>>, from: List<Slot>, bounds: List<u32> }

pub spec fn Level.is_valid(self) -> Bool {
  opaque
  are_forms(@forms)
    and are_runs(@forms, @from, @bounds)
    and @bounds.size > 2
    and @from.size > @forms.size
    and every at in @forms.size..@from.size { @from[at] == run_start }
}

pub spec fn Level.slot(self, at: Int) -> Slot { @from.get(at) else run_start }

pub spec fn Level.index(self, at: Int) -> Int { index_in(@slot(at)) }

pub spec fn Level.pair_count(self) -> Int { (@bounds.size - 1) / 2 }

// The number of the right stream's first run.
pub spec fn Level.offset(self) -> Int { @bounds.size - 1 - @pair_count() }

// Where a pair's two runs begin, and where it's written.
pub spec fn Level.left(self, pair: Int) -> Int { Int(@bounds.get(pair) else 0) }

pub spec fn Level.right(self, pair: Int) -> Int { @left(@offset() + pair) }

pub spec fn Level.merged(self, pair: Int) -> Int { @left(pair) + @right(pair) - @right(0) }

pub spec fn Level.total(self) -> Int { @merged(@pair_count()) }

spec fn last_bound_by(bounds: [u32], at: Int) -> Int {
  opaque

  claim -1 <= result < bounds.size and (result == -1 or bounds[result] <= at)
  claim every k in result + 1..bounds.size { at < bounds[k] }

  last = bounds.last() else return -1
  if last <= at { bounds.size - 1 } else { last_bound_by(bounds[..bounds.size - 1], at) }
}

// The pair that a position of each stream is in.
spec fn Level.left_pair(self, at: Int) -> Int { last_bound_by(@bounds, at) }

spec fn Level.right_pair(self, at: Int) -> Int { @left_pair(at) - @offset() }

spec fn Level.is_left_first(self, i: Int, j: Int) -> Bool {
  @left_pair(i) < @right_pair(j)
    or (@left_pair(i) == @right_pair(j) and precedes(@forms, @index(i), @index(j)))
}

// The positions of the two heads, once `step` slots have been written.
spec fn Level.left_at(self, step: Int) -> Int {
  opaque

  decreases max(step, 0)

  if step <= 0 { return 0 }
  i = @left_at(step - 1)
  if @is_left_first(i, @right(0) + step - 1 - i) { i + 1 } else { i }
}

spec fn Level.right_at(self, step: Int) -> Int { @right(0) + step - @left_at(step) }

spec fn Level.takes_left(self, step: Int) -> Bool {
  @is_left_first(@left_at(step), @right_at(step))
}

// The position and the pair of the name that a step writes.
spec fn Level.source(self, step: Int) -> Int {
  if @takes_left(step) { @left_at(step) } else { @right_at(step) }
}

spec fn Level.pair_at(self, step: Int) -> Int {
  if step < 0 {
    -1
  } else {
    min(@left_pair(@left_at(step)), @right_pair(@right_at(step)))
  }
}

pub spec fn Level.is_output(self, step: Int, slot: Slot) -> Bool {
  opaque
  index_in(slot) == @index(@source(step))
    and if @pair_at(step) == @pair_at(step - 1) {
      follows(@forms, @index(@source(step - 1)), slot)
    } else {
      is_start(@forms, slot)
    }
}

// A head has the last name written as its base, unless it's waiting for its pair to begin.
spec fn Level.is_head(self, step: Int, at: Int, pair: Int, slot: Slot) -> Bool {
  if pair == @pair_at(step - 1) {
    index_in(slot) == @index(at) and follows(@forms, @index(@source(step - 1)), slot)
  } else {
    slot == @slot(at) and slot >= run_start
  }
}

spec fn Level.are_heads(self, step: Int, a: Slot, b: Slot, i: Int, j: Int) -> Bool {
  i == @left_at(step)
    and j == @right_at(step)
    and @is_head(step, i, @left_pair(i), a)
    and @is_head(step, j, @right_pair(j), b)
}

// A lane may hold the heads either way round.
pub spec fn Level.is_lane(self, step: Int, a: Slot, b: Slot, a_at: Int, b_at: Int) -> Bool {
  opaque
  @are_heads(step, a, b, a_at, b_at) or @are_heads(step, b, a, b_at, a_at)
}

pub proof fn Level.has_shape(self) {
  require @is_valid()
  claim are_forms(@forms) and @forms.size < @from.size and @bounds.size > 2 and is_rising(@bounds)
  claim @left(0) == 0 and @right(@pair_count()) == @forms.size
  claim 0 < @left(@pair_count()) <= @right(0) < @forms.size
}

pub proof fn Level.slots_are_safe(self) {
  require @is_valid()
  claim every at in 0..@from.size { is_safe(@forms, @from[at]) }
}

proof fn Level.at_position(self, at: Int) {
  require @is_valid(), 0 <= at <= @forms.size

  spec run = @left_pair(at)
  claim 0 <= run < @bounds.size and (run == @bounds.size - 1) == (at == @forms.size)
  claim every k in 0..@bounds.size { (@bounds[k] <= at) == (k <= run) }
  claim if at == @left(run) {
    @slot(at) >= run_start
      and (at == @forms.size or is_start(@forms, @slot(at)))
      and (at == 0 or @left_pair(at - 1) == run - 1)
  } else {
    follows(@forms, @index(at - 1), @slot(at)) and @left_pair(at - 1) == run
  }
}

proof fn Level.in_order(self, p: Int, q: Int) {
  require @is_valid(), 0 <= p <= q <= @forms.size
  claim @left_pair(p) <= @left_pair(q)
  claim if p < q and @left_pair(p) == @left_pair(q) { precedes(@forms, @index(p), @index(q)) }
  decreases q

  if p < q { @in_order(p, q - 1) }
}

proof fn Level.names_differ(self, p: Int, q: Int) {
  require @is_valid(), 0 <= p < q < @forms.size
  claim @index(p) != @index(q) and @index(p) < @forms.size and @index(q) < @forms.size
}

spec fn Level.is_in_streams(self, i: Int, j: Int) -> Bool {
  0 <= i <= @left(@pair_count()) and @right(0) <= j <= @forms.size
}

proof fn Level.pairs_of(self, i: Int, j: Int) {
  require @is_valid(), @is_in_streams(i, j)
  claim 0 <= @left_pair(i) <= @pair_count()
    and (@left_pair(i) == @pair_count()) == (i == @left(@pair_count()))
  claim 0 <= @right_pair(j) <= @pair_count()
    and (@right_pair(j) == @pair_count()) == (j == @forms.size)
}

proof fn Level.stays_first(self, i: Int, j: Int, earlier: Int, later: Int) {
  require @is_valid(), 0 <= earlier <= i <= @forms.size, 0 <= j <= later <= @forms.size
  claim if @is_left_first(i, j) { @is_left_first(earlier, later) }

  @in_order(earlier, i)
  @in_order(j, later)
}

// Whether all that's before the two positions goes before all that's after them.
spec fn Level.is_split(self, i: Int, j: Int) -> Bool {
  @is_in_streams(i, j)
    and (i == 0 or @is_left_first(i - 1, j))
    and (j == @right(0) or not @is_left_first(i, j - 1))
}

// Each head is in the pair that was written last, or begins the next one.
spec fn Level.is_near(self, i: Int, j: Int, last: Int) -> Bool {
  (@left_pair(i) == last or (@left_pair(i) == last + 1 and i == @left(last + 1)))
    and (@right_pair(j) == last or (@right_pair(j) == last + 1 and j == @right(last + 1)))
}

proof fn Level.at_step(self, step: Int) {
  require @is_valid(), 0 <= step <= @total()
  claim @is_split(@left_at(step), @right_at(step))
  claim @is_near(@left_at(step), @right_at(step), @pair_at(step - 1))
  decreases step

  @has_shape()
  if step > 0 {
    @at_step(step - 1)
    (i, j) = (@left_at(step - 1), @right_at(step - 1))
    if @takes_left(step - 1) { @at_position(i + 1) } else { @at_position(j + 1) }
  }
}

// A step moves one head on, and writes a name of the pair that its place belongs to.
proof fn Level.writes(self, step: Int) {
  require @is_valid(), 0 <= step < @total()

  spec (i, j, pair) = (@left_at(step), @right_at(step), @pair_at(step))
  claim @is_in_streams(i, j) and @is_near(i, j, @pair_at(step - 1))
  claim if @takes_left(step) {
    i < @left(@pair_count()) and @left_at(step + 1) == i + 1 and pair == @left_pair(i)
  } else {
    j < @forms.size and @left_at(step + 1) == i and pair == @right_pair(j)
  }

  claim 0 <= pair < @pair_count()
    and @left(pair) <= i <= @left(pair + 1)
    and @right(pair) <= j <= @right(pair + 1)
  claim @merged(pair) <= step < @merged(pair + 1)
}

proof fn Level.pair_is(self, step: Int, pair: Int) {
  require @is_valid(), 0 <= pair < @pair_count(), @merged(pair) <= step < @merged(pair + 1)
  claim 0 <= step < @total() and @pair_at(step) == pair

  @writes(step)
}

// So a lane that searches for a split finds where the single merge would be.
proof fn Level.split_is_unique(self, i: Int, j: Int) {
  require @is_valid(), @is_split(i, j)
  claim @left_at(i + j - @right(0)) == i

  step = i + j - @right(0)
  @at_step(step)
  (other_i, other_j) = (@left_at(step), @right_at(step))
  if other_i < i { @stays_first(i - 1, j, other_i, other_j - 1) }
  if i < other_i { @stays_first(other_i - 1, other_j, i, j - 1) }
}

// Whether the two positions split one pair.
pub spec fn Level.splits_pair(self, pair: Int, i: Int, j: Int) -> Bool {
  0 <= pair < @pair_count()
    and @left(pair) <= i <= @left(pair + 1)
    and @right(pair) <= j <= @right(pair + 1)
    and (i == @left(pair) or j == @right(pair + 1) or precedes(@forms, @index(i - 1), @index(j)))
    and (j == @right(pair)
      or i == @left(pair + 1)
      or not precedes(@forms, @index(i), @index(j - 1)))
}

// Whether `slot` is right for the head at a position, in a pair whose last name written was at
// `last`. It's left as it is if it comes right after that name, or begins the next pair.
spec fn Level.is_first_head(self, last: Int, at: Int, is_kept: Bool, slot: Slot) -> Bool {
  if is_kept {
    slot == @slot(at)
  } else {
    index_in(slot) == @index(at)
      and @index(last) < @forms.size
      and has_base(@forms, @forms[@index(last)], slot)
  }
}

// Whether the last name that's written before a split is from the left.
pub spec fn Level.is_left_last(self, pair: Int, i: Int, j: Int) -> Bool {
  j == @right(pair) or (i > @left(pair) and precedes(@forms, @index(j - 1), @index(i - 1)))
}

pub proof fn Level.lane_starts(self, pair: Int, i: Int, j: Int, a: Slot, b: Slot) {
  spec is_a_last = @is_left_last(pair, i, j)
  spec last = if is_a_last { i - 1 } else { j - 1 }

  require @is_valid(), @splits_pair(pair, i, j)
  require if i == @left(pair) and j == @right(pair) {
    a == @slot(i) and b == @slot(j)
  } else {
    @is_first_head(last, i, is_a_last or i == @left(pair + 1), a)
      and @is_first_head(last, j, not is_a_last or j == @right(pair + 1), b)
  }

  claim @is_lane(i + j - @right(0), a, b, i, j)

  step = i + j - @right(0)
  @has_shape()
  prove @is_in_streams(i, j)
  @at_position(i)
  @at_position(j)
  prove @left_pair(i) == if i == @left(pair + 1) { pair + 1 } else { pair }
  prove @right_pair(j) == if j == @right(pair + 1) { pair + 1 } else { pair }
  prove i == 0 or @left_pair(i - 1) == if i == @left(pair) { pair - 1 } else { pair }
  prove @right_pair(j - 1) == if j == @right(pair) { pair - 1 } else { pair }
  @split_is_unique(i, j)
  if step == @merged(pair) {
    prove @are_heads(step, a, b, i, j)
  } else {
    @pair_is(step - 1, pair)
    @writes(step - 1)
    @at_step(step - 1)
    if i > @left(pair) and j > @right(pair) { @names_differ(i - 1, j - 1) }
    prove @source(step - 1) == last
  }
}

// What a lane does to its heads before it compares them.
pub spec fn opened_beside(slot: Slot, other: Slot) -> Slot {
  if other >= run_start { Slot(unmarked(slot)) } else { slot }
}

// Whether `a` and `b` are the heads once they've been opened, and any tie has been broken.
pub spec fn are_settled(forms: [[u8]], a_was: Slot, b_was: Slot, a: Slot, b: Slot) -> Bool {
  is_moved_on(forms, opened_beside(a_was, b_was), opened_beside(b_was, a_was), a, b)
    and not is_tie(a, b)
}

// The winner is written with the key that it had before.
pub spec fn is_written(a_was: Slot, b_was: Slot, a: Slot, b: Slot, slot: Slot) -> Bool {
  slot / 0x1_0000 == min(a_was, b_was) / 0x1_0000 and index_in(slot) == index_in(min(a, b))
}

// One step, for heads in pairs p and q. It's stated both ways round, by passing them both ways.
proof fn Level.heads_decide(
  self,
  step: Int,
  i: Int,
  p: Int,
  j: Int,
  q: Int,
  a_was: Slot,
  b_was: Slot,
  a: Slot,
  b: Slot,
  slot: Slot,
) {
  spec last = @pair_at(step - 1)

  require @is_valid(), last <= p <= q <= last + 1
  require @is_head(step, i, p, a_was), @is_head(step, j, q, b_was)
  require p < q or precedes(@forms, @index(i), @index(j))
  require p == last or (is_start(@forms, a_was) and is_start(@forms, b_was))
  require are_settled(@forms, a_was, b_was, a, b), is_written(a_was, b_was, a, b, slot)

  claim a < b and index_in(slot) == @index(i)
  claim if p == last {
    follows(@forms, @index(@source(step - 1)), slot)
  } else {
    is_start(@forms, slot)
  }

  claim if p == q { index_in(b) == @index(j) and follows(@forms, @index(i), b) } else { b == b_was }

  if p == q {
    base: [u8] = if p == last { @forms[@index(@source(step - 1))] } else { [] }
    slots.slots_decide(@forms, base, opened_beside(a_was, b_was), opened_beside(b_was, a_was), a, b)
  }
}

pub proof fn Level.lane_steps(
  self,
  step: Int,
  a_was: Slot,
  b_was: Slot,
  a_at: Int,
  b_at: Int,
  a: Slot,
  b: Slot,
  slot: Slot,
) {
  require @is_valid(), 0 <= step < @total(), @is_lane(step, a_was, b_was, a_at, b_at)
  require are_settled(@forms, a_was, b_was, a, b), is_written(a_was, b_was, a, b, slot)

  spec won_at = if a < b { a_at } else { b_at }
  spec lost_at = if a < b { b_at } else { a_at }
  claim @is_output(step, slot)
  claim @is_lane(step + 1, @slot(won_at + 1), max(a, b), won_at + 1, lost_at)

  @has_shape()
  @writes(step)
  (i, j) = (@left_at(step), @right_at(step))
  (p, q) = (@left_pair(i), @right_pair(j))
  @pairs_of(i, j)
  @at_position(i)
  @at_position(j)
  @at_position(@source(step) + 1)
  if p == q { @names_differ(i, j) }
  unfold @is_lane(step, a_was, b_was, a_at, b_at)
  is_a_left = @are_heads(step, a_was, b_was, a_at, b_at)
  prove are_settled(@forms, b_was, a_was, b, a) and is_written(b_was, a_was, b, a, slot)
  (left_was, right_was, left, right) = if is_a_left {
    (a_was, b_was, a, b)
  } else {
    (b_was, a_was, b, a)
  }

  if @takes_left(step) {
    @heads_decide(step, i, p, j, q, left_was, right_was, left, right, slot)
  } else {
    @heads_decide(step, j, q, i, p, right_was, left_was, right, left, slot)
    prove @are_heads(step + 1, left, @slot(j + 1), i, j + 1)
  }
}

proof fn Level.heads_advance(self, step: Int, later: Int) {
  require 0 <= step <= later
  claim @left_at(step) <= @left_at(later) and @right_at(step) <= @right_at(later)
  decreases later

  if step < later { @heads_advance(step, later - 1) }
}

// Where the name at a place in the output comes from. An unpaired run goes after the pairs.
spec fn Level.origin(self, at: Int) -> Int {
  if at < @total() { @source(at) } else { @left(@pair_count()) + at - @total() }
}

pub spec fn Level.is_written_to(self, to: [Slot]) -> Bool {
  0 <= @total() <= @forms.size <= to.size
    and (every at in 0..@total() { @is_output(at, to[at]) })
    and every at in @total()..@forms.size { to[at] == @slot(@left(@pair_count()) + at - @total()) }
}

pub spec fn Level.are_new_bounds(self, bounds: [u32]) -> Bool {
  bounds.size == @offset() + 1
    and bounds.size > @pair_count() >= 0
    and bounds[bounds.size - 1] == @forms.size
    and every k in 0..=@pair_count() { bounds[k] == @merged(k) }
}

proof fn Level.outputs_differ(self, to: [Slot], i: Int, j: Int) {
  require @is_valid(), @is_written_to(to), 0 <= i < j < @forms.size
  claim index_in(to[i]) != index_in(to[j])

  if i < @total() { @writes(i) }

  if j < @total() { @heads_advance(i + 1, j) }

  @names_differ(min(@origin(i), @origin(j)), max(@origin(i), @origin(j)))
}

proof fn Level.output_is_in_a_run(self, to: [Slot], bounds: [u32], at: Int) {
  require @is_valid(),
    @is_written_to(to),
    @are_new_bounds(bounds),
    is_rising(bounds),
    0 <= at < @forms.size
  claim is_in_a_run(@forms, to, bounds, at)

  if at < @total() { @writes(at) }
}

// What the single merge writes is the next level's runs.
pub proof fn Level.gives_runs(self, to: [Slot], bounds: [u32]) {
  require @is_valid(), @is_written_to(to), @are_new_bounds(bounds)
  claim are_runs(@forms, to, bounds)

  prove every at in 0..@forms.size { is_in_a_run(@forms, to, bounds, at) } by {
    @output_is_in_a_run(to, bounds, at)
  }

  prove every j in 0..@forms.size {
    every i in 0..j { index_in(to[i]) != index_in(to[j]) }
  } by {
    @outputs_differ(to, i, j)
  }
}
