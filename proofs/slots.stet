// What a slot means, and why comparing a line at a time breaks a tie.

part of slots

// A slot's fields, as plain arithmetic.
pub spec fn slot_of(top: Int, byte: Int, index: Int) -> Int {
  top * 0x100_0000 + byte * 0x1_0000 + index
}

pub spec fn top_in(slot: Slot) -> Int { slot / 0x100_0000 }

pub spec fn byte_in(slot: Slot) -> Int { slot / 0x1_0000 % 256 }

pub spec fn index_in(slot: Slot) -> Int { slot % 0x1_0000 }

pub spec fn unmarked(slot: Slot) -> Int {
  if slot >= run_start { slot - 0x100_0000 } else { slot }
}

pub spec fn plane_of(slot: Slot) -> Int { (255 - top_in(slot)) / line_size }

pub spec fn is_tie(a: Slot, b: Slot) -> Bool { byte_in(a) != 0 and a / 0x1_0000 == b / 0x1_0000 }

// Whether the slot's key is right for its name, with this base.
pub spec fn has_base(forms: [[u8]], base: [u8], slot: Slot) -> Bool {
  index_in(slot) < forms.size and {
    shared = shared_size(base, forms[index_in(slot)])
    top_in(slot) == reach - shared and byte_in(slot) == cached_byte(forms[index_in(slot)], shared)
  }
}

// Whether these are the slots of names i and j, each with the other as its base.
pub spec fn are_compared(forms: [[u8]], i: Int, j: Int, a: Slot, b: Slot) -> Bool {
  index_in(a) == i
    and index_in(b) == j
    and i < forms.size
    and j < forms.size
    and has_base(forms, forms[j], a)
    and has_base(forms, forms[i], b)
    and (a < b) == precedes(forms, i, j)
    and (b < a) == precedes(forms, j, i)
}

// Lanes that are past the end have keys that mean nothing. This is enough to keep their ties inside
// the cache.
pub spec fn is_safe(forms: [[u8]], slot: Slot) -> Bool {
  index_in(slot) < forms.size
    and (byte_in(slot) == 0 or plane_of(slot) * line_size <= forms[index_in(slot)].size)
}

// Whether the two names match up to the line in which a tie would resume.
pub spec fn can_resume(forms: [[u8]], a: Slot, b: Slot) -> Bool {
  index_in(a) < forms.size
    and index_in(b) < forms.size
    and plane_of(a) * line_size <= shared_size(forms[index_in(a)], forms[index_in(b)])
}

// What any number of passes does to one lane's slots.
pub spec fn is_moved_on(forms: [[u8]], a_was: Slot, b_was: Slot, a: Slot, b: Slot) -> Bool {
  is_safe(forms, a)
    and is_safe(forms, b)
    and if not is_tie(a_was, b_was) {
      a == a_was and b == b_was
    } else {
      index_in(a) == index_in(a_was)
        and index_in(b) == index_in(b_was)
        and if can_resume(forms, a_was, b_was) {
          if is_tie(a, b) {
            can_resume(forms, a, b)
          } else {
            are_compared(forms, index_in(a), index_in(b), a, b)
          }
        }
    }
}

spec fn is_first_stop(a: [u8], b: [u8], stop: Int) -> Bool {
  a.size == line_size
    and b.size == line_size
    and 0 <= stop < line_size
    and (every at in 0..stop { a[at] == b[at] and a[at] != 0 })
    and (stop == line_size - 1 or a[stop] != b[stop] or a[stop] == 0)
}

// The same of two forms, for the line that begins at `start`.
spec fn is_stop(a: [u8], b: [u8], start: Int, stop: Int) -> Bool {
  0 <= start <= stop < start + line_size
    and stop <= min(a.size, b.size)
    and (start > shared_size(a, b) or stop == min(shared_size(a, b), start + line_size - 1))
    and (stop == start + line_size - 1
      or cached_byte(a, stop) != cached_byte(b, stop)
      or stop == a.size)
}

proof fn stop_in_line(a: [u8], b: [u8], start: Int, a_line: [u8], b_line: [u8], stop: Int) {
  require start >= 0,
    is_form(a),
    is_form(b),
    is_line_of(a_line, a, start),
    is_line_of(b_line, b, start)
  require is_first_stop(a_line, b_line, stop)
  claim is_stop(a, b, start, start + stop)
  claim a_line[stop] == cached_byte(a, start + stop)
    and b_line[stop] == cached_byte(b, start + stop)

  prove if a.size - start < stop { a_line[a.size - start] == 0 }
  prove if b.size - start < stop { b_line[b.size - start] == 0 }
}

// What a pass found in a lane whose keys tie.
spec fn is_scanned(
  forms: [[u8]],
  a: Slot,
  b: Slot,
  stop: Int,
  a_byte: Int,
  b_byte: Int,
  furthest: Int,
) -> Bool {
  index_in(a) < forms.size
    and index_in(b) < forms.size
    and is_stop(forms[index_in(a)], forms[index_in(b)], plane_of(a) * line_size, stop)
    and a_byte == cached_byte(forms[index_in(a)], stop)
    and b_byte == cached_byte(forms[index_in(b)], stop)
    and stop - plane_of(a) * line_size <= furthest
}

proof fn scan_moves_on(
  forms: [[u8]],
  a_was: Slot,
  b_was: Slot,
  a: Slot,
  b: Slot,
  stop: Int,
  a_byte: u8,
  b_byte: u8,
  furthest: Int,
) {
  require cache.are_forms(forms), is_moved_on(forms, a_was, b_was, a, b), is_tie(a, b)
  require is_scanned(forms, a, b, stop, a_byte, b_byte, furthest)

  spec a_now = Slot(slot_of(reach - stop, a_byte, index_in(a)))
  spec b_now = Slot(slot_of(reach - stop, b_byte, index_in(b)))
  claim is_moved_on(forms, a_was, b_was, a_now, b_now)
  claim if is_tie(a_now, b_now) { plane_of(a_now) > plane_of(a) and furthest >= line_size - 1 }

  prove top_in(a_now) == reach - stop
    and byte_in(a_now) == a_byte
    and index_in(a_now) == index_in(a)
  order.first_difference_decides(forms[index_in(a)], forms[index_in(b)])
}

// Of two heads that follow one base, the smaller slot goes first once their tie is broken, and the
// other then has that name as its base.
pub proof fn slots_decide(forms: [[u8]], base: [u8], a_was: Slot, b_was: Slot, a: Slot, b: Slot) {
  require cache.are_forms(forms), has_base(forms, base, a_was), has_base(forms, base, b_was)
  require not forms[index_in(a_was)].less(base), not forms[index_in(b_was)].less(base)
  require index_in(a_was) != index_in(b_was)
  require is_moved_on(forms, a_was, b_was, a, b), not is_tie(a, b)

  spec (i, j) = (index_in(a_was), index_in(b_was))
  claim index_in(a) == i and index_in(b) == j
  claim if a < b {
    precedes(forms, i, j) and has_base(forms, forms[i], b) and a_was / 0x1_0000 <= b_was / 0x1_0000
  } else {
    precedes(forms, j, i) and has_base(forms, forms[j], a) and b_was / 0x1_0000 <= a_was / 0x1_0000
  }

  order.keys_decide(base, forms[i], forms[j])
}
