// What the lines and fields of both inputs are, and what each form of field means (R1).
//
// Only claims use these definitions. They follow the words of SPEC.md, and share no code or
// constant with the readers that they judge.
import ./calendar { Form }

// The runs of bytes between the spaces.
pub spec fn fields(line: [u8]) -> [[u8]] { line.parts(' ').filter(part => part.size > 0) }

// One CR just before the LF is dropped.
pub spec fn without_cr(line: [u8]) -> [u8] {
  if line.size > 0 and line[line.size - 1] == '\r' { line[..line.size - 1] } else { line }
}

// The lines that an LF has ended.
pub spec fn ended_lines(input: [u8]) -> [[u8]] {
  decreases input.size

  (line, some(rest)) = input.cut('\n') else return []
  [without_cr(line)] + ended_lines(rest)
}

// What follows the last LF.
pub spec fn unended(input: [u8]) -> [u8] {
  decreases input.size
  claim not result.has('\n')

  (_, some(rest)) = input.cut('\n') else return input
  unended(rest)
}

// The last line may lack its LF.
pub spec fn lines(input: [u8]) -> [[u8]] {
  ended_lines(input) + if unended(input).size > 0 { [unended(input)] } else { [] }
}

// One to nine decimal digits.
pub spec fn number(field: [u8]) -> Int? {
  if 1 <= field.size <= 9 and every byte in field { '0' <= byte <= '9' } {
    value_of_digits(field, 10)
  } else {
    none
  }
}

// The two digits at `at`.
pub spec fn pair(field: [u8], at: Int) -> Int? {
  tens = try field.get(at)
  ones = try field.get(at + 1)
  if '0' <= tens <= '9' and '0' <= ones <= '9' { (tens - 48) * 10 + (ones - 48) } else { none }
}

// `HH:MM`, as minutes after midnight.
pub spec fn clock(field: [u8]) -> Int? {
  hours = try pair(field, 0)
  minutes = try pair(field, 3)
  if field.size == 5 and field[2] == ':' and hours <= 23 and minutes <= 59 {
    hours * 60 + minutes
  } else {
    none
  }
}

// `Z`, `+HH:MM` or `-HH:MM`, as minutes ahead of UTC.
pub spec fn offset(field: [u8]) -> Int? {
  if field == "Z" { return 0 }
  sign = try field.get(0)
  size = try clock(field[1..])
  if size > 14 * 60 { return none }
  if sign == '+' { size } else if sign == '-' { -size } else { none }
}

pub spec fn month_length(year: Int, month: Int) -> Int {
  match month {
    2 => if year % 4 == 0 { 29 } else { 28 }
    4 | 6 | 9 | 11 => 30
    else => 31
  }
}

// The days from 1970-01-01 to this date.
pub spec fn day_number(year: Int, month: Int, day: Int) -> Int {
  opaque

  leap_years_passed = (year - 1969) / 4  // The first was 1972.
  (year - 1970) * 365 + leap_years_passed + days_before_month(year, month) + day - 1
}

pub spec fn days_before_month(year: Int, month: Int) -> Int {
  decreases max(month, 0)

  if month <= 1 {
    0
  } else {
    days_before_month(year, month - 1) + month_length(year, month - 1)
  }
}

// `YYYY-MM-DD`, from 2000 to 2099, as days since 1970-01-01.
pub spec fn date(field: [u8]) -> Int? {
  if field.size != 10 or field[4] != '-' or field[7] != '-' or pair(field, 0) != 20 { return none }
  year = 2000 + (try pair(field, 2))
  month = try pair(field, 5)
  day = try pair(field, 8)
  if not (1 <= month <= 12 and 1 <= day <= month_length(year, month)) { return none }
  day_number(year, month, day)
}

// A TIME, as minutes since 1970-01-01T00:00Z: its written date and clock, less its offset.
pub spec fn instant(field: [u8]) -> Int? {
  if field.size < 16 or field[10] != 'T' { return none }
  (try date(field[..10])) * 1440 + (try clock(field[11..16])) - (try offset(field[16..]))
}

// The days that DAYS names: day numbers, or for weekdays, 0 for Monday to 6 for Sunday.
pub spec data Days { form: Form, numbers: List<Int> }

// A span that ends before it begins has the right form, and names no days.
pub spec fn days(field: [u8]) -> Days? {
  if date(field) is some(day) { return Days { form: :date, numbers: [day] } }
  if field.cut('/') is (first, some(last)) {
    return Days { form: :span, numbers: range_list(try date(first), (try date(last)) + 1) }
  }

  Days { form: :weekdays, numbers: try weekdays(field.parts(',')) }
}

// Each name is a weekday's, and none comes twice.
pub spec fn weekdays(names: [[u8]]) -> [Int]? {
  decreases names.size

  name = names.last() else return some([])
  earlier = try weekdays(names[..names.size - 1])
  day = try weekday(name)
  if earlier.has(day) { none } else { earlier + [day] }
}

pub spec fn weekday(name: [u8]) -> Int? {
  if name == "mon" { return 0 }
  if name == "tue" { return 1 }
  if name == "wed" { return 2 }
  if name == "thu" { return 3 }
  if name == "fri" { return 4 }
  if name == "sat" { return 5 }
  if name == "sun" { 6 } else { none }
}
