// Why a shortened line gets the same answer. It resembles the whole line, two lines that resemble
// each other still do after any more bytes, and such lines are judged alike.
part of stays

// Either could stand for the other as a whole line, whether an LF or the end of input comes next.
spec fn are_judged_alike(line: [u8], other: [u8]) -> Bool {
  verdict(forms.without_cr(line)) == verdict(forms.without_cr(other))
    and verdict(line) == verdict(other)
    and (line.size == 0) == (other.size == 0)
}

// The next byte would join the last field, unless it's a space.
spec fn is_in_field(line: [u8]) -> Bool { line.size > 0 and line[line.size - 1] != ' ' }

spec fn agree(field: [u8], other: [u8], long: Int) -> Bool {
  field == other or (field.size >= long and other.size >= long)
}

spec fn all_agree(these: [[u8]], those: [[u8]], long: Int) -> Bool {
  these.size == those.size and every i in 0..these.size { agree(these[i], those[i], long) }
}

// Both lines have too many fields, or each field is the same in both or too long in both. That
// stays true if a last CR is dropped.
spec fn resembles(line: [u8], other: [u8]) -> Bool {
  these = forms.fields(line)
  those = forms.fields(other)
  if these.size >= kept_fields and those.size >= kept_fields { return true }
  all_agree(these, those, kept_field_bytes)
    and is_in_field(line) == is_in_field(other)
    and (line.size == 0) == (other.size == 0)
}

proof fn fields_join(left: [u8], right: [u8]) {
  claim forms.fields(left + [' '] + right) == forms.fields(left) + forms.fields(right)
}

proof fn lone_field(field: [u8]) {
  require not field.has(' ')
  claim forms.fields(field) == if field.size > 0 { [field] } else { [] }
}

proof fn one_more_field(line: [u8], field: [u8]) {
  require field.size > 0 and not field.has(' ')
  claim forms.fields(field) == [field]
  claim forms.fields(line + [' '] + field) == forms.fields(line) + [field]
}

// The fields of a line with one more byte, from those that it has.
spec fn fields_after(line: [u8], byte: u8) -> [[u8]] {
  before = forms.fields(line)
  if byte == ' ' { return before }
  if not is_in_field(line) or before.size == 0 { return before + [[byte]] }
  before[..before.size - 1] + [before[before.size - 1] + [byte]]
}

proof fn one_more_byte(line: [u8], byte: u8) {
  claim forms.fields(line + [byte]) == fields_after(line, byte)
  claim if is_in_field(line) { forms.fields(line).size > 0 }

  if line.find_last(' ') is some(at) {
    last = line[at + 1..]
    prove line == line[..at] + [' '] + last
    prove line + [byte] == line[..at] + [' '] + (last + [byte])
    fields_join(line[..at], last)
    fields_join(line[..at], last + [byte])
    lone_field(last)
    if byte != ' ' { lone_field(last + [byte]) }
  } else {
    lone_field(line)
    if byte != ' ' { lone_field(line + [byte]) }
  }

  fields_join(line, [])
  lone_field([])
}

proof fn fields_are_made_of_the_line(line: [u8]) {
  decreases line.size
  claim every field in forms.fields(line) {
    field.size > 0 and not field.has(' ') and (line.has('\n') or not field.has('\n'))
  }

  claim if line.size == 0 { forms.fields(line).size == 0 }
  claim if is_in_field(line) {
    forms.fields(line).last() is some(field) and field.last() == line.last()
  }

  if line.last() is some(byte) {
    start = line[..line.size - 1]
    fields_are_made_of_the_line(start)
    one_more_byte(start, byte)
  }
}

proof fn resembles_after_byte(line: [u8], other: [u8], byte: u8) {
  require resembles(line, other)
  claim resembles(line + [byte], other + [byte])

  one_more_byte(line, byte)
  one_more_byte(other, byte)
}

proof fn resembles_after(line: [u8], other: [u8], rest: [u8]) {
  require resembles(line, other)
  decreases rest.size
  claim resembles(line + rest, other + rest)

  if rest.last() is some(byte) {
    start = rest[..rest.size - 1]
    resembles_after(line, other, start)
    resembles_after_byte(line + start, other + start, byte)
  }
}

spec fn mean_the_same(these: [[u8]], those: [[u8]]) -> Bool {
  (these.size >= field_limit and those.size >= field_limit)
    or all_agree(these, those, field_byte_limit)
}

proof fn same_verdict(line: [u8], other: [u8]) {
  require mean_the_same(forms.fields(line), forms.fields(other))
  claim verdict(line) == verdict(other)
}

// The fields of a line that has lost its CR, from those that it had.
proof fn fields_without_cr(line: [u8]) {
  spec had = forms.fields(line)
  claim forms.fields(forms.without_cr(line))
    == if line.last() == '\r' and had.last() is some(last) {
      had[..had.size - 1] + if last.size > 1 { [last[..last.size - 1]] } else { [] }
    } else {
      had
    }

  if line.last() == '\r' {
    start = line[..line.size - 1]
    one_more_byte(start, '\r')
  }
}

proof fn resembling_lines_are_judged_alike(line: [u8], other: [u8]) {
  require resembles(line, other)
  claim are_judged_alike(line, other)

  fields_are_made_of_the_line(line)
  fields_are_made_of_the_line(other)
  same_verdict(line, other)

  // Dropping a CR takes at most one byte, or one field, from each.
  fields_without_cr(line)
  fields_without_cr(other)
  same_verdict(forms.without_cr(line), forms.without_cr(other))
}

proof fn endings_are_judged_alike(line: [u8], other: [u8], rest: [u8]) {
  require resembles(line, other)
  claim are_judged_alike(line + rest, other + rest)

  resembles_after(line, other, rest)
  resembling_lines_are_judged_alike(line + rest, other + rest)
}
