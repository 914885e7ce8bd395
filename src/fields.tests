test "one CR is dropped, and only before an LF" {
  expect cut_line("a\r\nb") is (line, some(rest)) and line == "a" and rest == "b"
  expect cut_line("a\r\r\n").0 == "a\r"
  expect cut_line("a\r") is (last, none) and last == "a\r"
}

test "only spaces split fields" {
  expect split("  a   b\tc\r ", 9).join("|") == "a|b\tc\r"
  expect split(each("", "   "), 9).is_empty()
  expect split("a b c d", 3).join("|") == "a|b|c"
}

test "a NUMBER is one to nine digits" {
  expect parse_number("000000007") == 7
  expect parse_number("999999999") == 999_999_999
  expect parse_number(each("", "0000000007", "+1", "-1", "1_0", "1.0", "1e3", "1\t")) is none
}

test "a CLOCK runs from 00:00 to 23:59" {
  expect parse_clock("00:00") == 0
  expect parse_clock("23:59") == 1439
  expect parse_clock(each("24:00", "12:60", "1:00", "01:0", "01.00", "+1:00", "01:000")) is none
}

test "an OFFSET is at most 14 hours either way" {
  expect parse_offset(each("Z", "+00:00", "-00:00")) == 0
  expect parse_offset("+14:00") == 840
  expect parse_offset("-14:00") == -840
  expect parse_offset("-03:30") == -210
  expect parse_offset(each("", "z", "ZZ", "+14:01", "-14:01", "+01:60", "01:00", "+0100")) is none
}

test "a TIME names an instant" {
  expect parse_time("2000-01-01T00:00Z") == 15_778_080
  expect parse_time("2000-01-01T00:00+14:00") == 15_778_080 - 840
  expect parse_time("2099-12-31T23:59-14:00") == 68_374_079 + 840
}

test "a TIME has just one form" {
  expect parse_time(
    each(
      "1999-12-31T23:59Z",
      "2100-01-01T00:00Z",
      "2025-01-15T09:00",
      "2025-01-15t09:00Z",
      "2025-01-15T09:00:00Z",
      "2025-01-15T24:00Z",
      "2025/01/15T09:00Z",
      "2025-01/15T09:00Z",
      "2025-+1-15T09:00Z",
      "2025-W03-3T09:00Z",
      "2025-1-15T09:00Z",
      "2025-01-15T09:00Z\r",
    )
  ) is none
}

test "every date of the century exists, a day after the one before, and no other does" {
  var expected = 15_778_080
  for year in 2000..=2099 {
    february = if year % 4 == 0 { 29 } else { 28 }
    lengths = [0, 31, february, 31, 30, 31, 30, 31, 31, 30, 31, 30, 31, 0]
    for month, length in lengths {
      for day in 0..=32 {
        instant = parse_time("{year}-{month.zero_pad(2)}-{day.zero_pad(2)}T00:00Z")
        if 1 <= day <= length {
          expect instant == expected
          expected += 1440
        } else {
          expect instant is none
        }
      }
    }
  }
}

test "DAYS is a date, a span or weekdays" {
  expect parse_days("2000-01-01") == Days { form: :date, numbers: [10_957] }
  expect parse_days("2000-01-01/2000-01-01") == Days { form: :span, numbers: [10_957] }
  expect parse_days("2000-02-28/2000-03-01")?.numbers == [11_015, 11_016, 11_017]
  expect parse_days("2000-01-01/2099-12-31")?.numbers.size == 36_525
  expect parse_days("sun") == Days { form: :weekdays, numbers: [6] }
  expect parse_days("sun,mon,tue,wed,thu,sat,fri")?.numbers == [6, 0, 1, 2, 3, 5, 4]
}

test "a span that ends before it begins is well formed, and has no days" {
  expect parse_days(each("2000-01-02/2000-01-01", "2099-12-31/2000-01-01"))
    == Days { form: :span, numbers: [] }
}

test "DAYS has no other form" {
  expect parse_days(each("2025-02-29", "1999-12-31", "2025-1-01", "2025-01-01T00:00Z")) is none
  expect parse_days(each("2025-01-01/", "/2025-01-01", "2025-01-01/2100-01-01")) is none
  expect parse_days(each("2025-01-01/2025-01-02/2025-01-03", "2025-01-01,2025-01-02")) is none
  expect parse_days(each("", ",", "sat,", ",sat", "sat,,sun", "sat,sun,sat", "sat/sun")) is none
  expect parse_days(each("Sat", "saturday", "mon-fri", "sat,2025-01-01")) is none
}
