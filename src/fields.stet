// The lines and fields that both inputs are made of. Each parser returns none for a wrong form.
part proofs/fields

import time
import ./calendar { Days }
import ./clock { Minute, Offset, TimeOfDay, minutes_per_day, minutes_per_hour }
import ./forms

pub const max_time_bytes = "YYYY-MM-DDTHH:MM+HH:MM".size
const max_number_digits = 9
const first_year = 2000
const last_year = 2099

type Weekday = mon | tue | wed | thu | fri | sat | sun

// Returns the first line and what follows it, which is none if the line has no LF. The line comes
// without its LF, and without one CR just before that.
pub fn cut_line(bytes: [u8]) -> ([u8], [u8]?) {
  claim result.1 == bytes.cut('\n').1
  claim result.0 == if result.1 is none { bytes } else { forms.without_cr(bytes.cut('\n').0) }

  (line, rest) = bytes.cut('\n')
  if rest is none { (line, rest) } else { (line.strip_suffix("\r") else line, rest) }
}

// Returns the line's fields, but no more than `limit` of them. Only a space separates fields.
pub fn split(line: [u8], limit: Size) -> List<[u8]> {
  claim result == forms.fields(line)[..min(forms.fields(line).size, limit)]

  var fields = List<[u8]>()
  for field in line.split(' ') {
    if fields.size == limit { break }
    if not field.is_empty() { fields.push(field) }
  }

  fields
}

pub fn parse_number(field: [u8]) -> Int? {
  claim result == forms.number(field)

  if field.size > max_number_digits { return none }
  field.parse_digits(10)
}

// Reads `HH:MM`.
pub fn parse_clock(field: [u8]) -> TimeOfDay? {
  claim result == forms.clock(field)

  if field.size != 5 or field[2] != ':' { return none }
  hours = try field[..2].parse_digits(10)
  minutes = try field[3..].parse_digits(10)
  if hours >= 24 or minutes >= minutes_per_hour { return none }
  hours * minutes_per_hour + minutes
}

// Reads `Z`, `+HH:MM` or `-HH:MM`.
pub fn parse_offset(field: [u8]) -> Offset? {
  claim result == forms.offset(field)

  match try field.first() {
    'Z' if field.size == 1 => 0
    '+' => Offset.of(try parse_clock(field[1..]))
    '-' => Offset.of(-(try parse_clock(field[1..])))
    else => none
  }
}

// Reads `YYYY-MM-DD`, and returns the days since 1970-01-01.
fn parse_date(field: [u8]) -> time.DayNumber? {
  claim result == forms.date(field)

  date = try time.Date.parse(field)
  if not (first_year <= date.year <= last_year) { return none }
  proof calendars_agree(date)
  date.day_number()
}

// Reads `YYYY-MM-DDTHH:MM` and an offset, and returns the instant (R1).
pub fn parse_time(field: [u8]) -> Minute? {
  claim result == forms.instant(field)

  if field.size < 16 or field[10] != 'T' { return none }
  day = try parse_date(field[..10])
  time_of_day = try parse_clock(field[11..16])
  offset = try parse_offset(field[16..])
  day * minutes_per_day + time_of_day - offset
}

// Reads a date, a span or weekdays. A span that ends before it begins has no days.
pub fn parse_days(field: [u8]) -> Days? {
  claim result?.form == forms.days(field)?.form and result?.numbers == forms.days(field)?.numbers

  if parse_date(field) is some(day) { return Days { form: :date, numbers: [day] } }
  (before, some(after)) = field.cut('/')
    else return Days { form: :weekdays, numbers: try parse_weekdays(field) }

  first: Int = try parse_date(before)
  last: Int = try parse_date(after)
  Days { form: :span, numbers: List.filled_by(max(last - first + 1, 0), n => first + n) }
}

fn parse_weekdays(field: [u8]) -> List<Int>? {
  claim result == forms.weekdays(field.parts(','))

  var days = List<Int>()
  for name in field.split(',') {
    day = Int(try Weekday.from_name(try name.utf8()))
    if days.has(day) { return none }
    days.push(day)
  }

  days
}
