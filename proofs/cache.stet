// What a cache holds, for the claims about it.

part of cache

// The size of a name's cached form.
pub spec fn form_size(name: [u8], skip: Int) -> Int {
  opaque

  require 0 <= skip <= name.size
  claim 0 <= result <= min(reach, name.size - skip)
  claim every at in skip..skip + result { name[at] != 0 }
  claim result == min(reach, name.size - skip) or name[skip + result] == 0

  min(reach, name[skip..].find_where(byte => byte == 0) else (name.size - skip))
}

pub spec fn form_of(name: [u8], skip: Int) -> [u8] {
  if 0 <= skip <= name.size { name[skip..skip + form_size(name, skip)] } else { [] }
}

pub spec fn forms_of(names: [[u8]], skip: Int) -> [[u8]] {
  opaque

  claim result.size == names.size
  claim every at in 0..names.size { result[at] == form_of(names[at], skip) }

  names.map(name => form_of(name, skip))
}

pub spec fn is_form(form: [u8]) -> Bool {
  form.size <= reach and every byte in form { byte != 0 }
}

pub spec fn are_forms(forms: [[u8]]) -> Bool {
  forms.size <= index_limit and every form in forms { is_form(form) }
}

// A form's byte, or the zero that ends it.
pub spec fn cached_byte(form: [u8], at: Int) -> Int {
  if 0 <= at < form.size { Int(form[at]) } else { 0 }
}

// Where a name's byte is kept. There are four planes, and naming each keeps the proofs linear.
pub spec fn place_of(first_line: Int, plane_size: Int, at: Int) -> Int {
  first_line
    + if at < 64 {
      at
    } else if at < 128 {
      plane_size + at - 64
    } else if at < 192 {
      2 * plane_size + at - 128
    } else {
      3 * plane_size + at - 192
    }
}

// Whether the text is there with a zero after it, and the line that has the zero is whole.
spec fn is_stored(bytes: [u8], first_line: Int, plane_size: Int, text: [u8]) -> Bool {
  first_line >= 0
    and plane_size >= line_size
    and place_of(first_line, plane_size, text.size / line_size * line_size) + line_size
      <= bytes.size
    and every at in 0..=text.size {
      bytes[place_of(first_line, plane_size, at)] == cached_byte(text, at)
    }
}

// Whether a position is in one of a name's lines, or in the half line before one.
spec fn is_near(first_line: Int, plane_size: Int, at: Int) -> Bool {
  spec offset = at - first_line
  -half_line <= offset < line_size
    or -half_line <= offset - plane_size < line_size
    or -half_line <= offset - 2 * plane_size < line_size
    or -half_line <= offset - 3 * plane_size < line_size
}

spec fn holds_forms(bytes: [u8], plane_size: Int, forms: [[u8]]) -> Bool {
  opaque
  are_forms(forms)
    and every i in 0..forms.size { is_stored(bytes, (i + 1) * line_size, plane_size, forms[i]) }
}

// Whether a line has a form's bytes from `start` on, as far as the zero that ends it.
pub spec fn is_line_of(line: [u8], form: [u8], start: Int) -> Bool {
  line.size == line_size and start <= form.size and every at in 0..line_size {
    start + at > form.size or line[at] == cached_byte(form, start + at)
  }
}

pub spec fn Cache.line_start(self, plane: Int, index: Int) -> Int {
  plane * @plane_size + (index + 1) * line_size
}

pub proof fn Cache.has_forms(self) { claim are_forms(@forms) }

pub proof fn Cache.has_line(self, plane: Int, index: Int) {
  require 0 <= index < @forms.size, 0 <= plane * line_size <= @forms[index].size

  spec start = @line_start(plane, index)
  claim 0 <= start <= @bytes.size - line_size
  claim is_line_of(@bytes[start..start + line_size], @forms[index], plane * line_size)
}
