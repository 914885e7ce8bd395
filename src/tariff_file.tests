fn complaint(text: [u8]) -> Text {
  _ = parse(text) catch invalid { return invalid.message() }
  "none"
}

// Returns the word for a line that follows one good line of each kind.
fn mistake_in(line: Str) -> Text {
  good = "hour 1\nevening 1 18:00 06:00\nday 1\nfree 1\noffset Z\nchange 2025-01-01T00:00Z Z\n"
  complaint(good + line).trim_prefix("tariff 7: ")
}

test "lines come in any order, among comments and blank lines" {
  text = "  # caf\u{e9}\r\n   \r\nchange 2000-01-01T01:00+01:00 -02:30\n offset  +01:00 \r\n"
    + "free 0010\n#x\nday 1000000\n\nevening 600 18:00 06:00\nhour 1"
  expect parse(text) == Tariff {
    hour: 1,
    evening: Evening { price: 600, start: 1080, end: 360 },
    day: 1_000_000,
    free: 10,
    offset: 60,
    changes: [Change { at: 15_778_080, offset: -150 }],
  }
}

test "only the hour and the offset are required" {
  expect parse("hour 5\noffset Z\n") == Tariff { hour: 5, offset: 0 }
  expect complaint(each("", "day 5\n", "offset Z\n")) == "tariff: missing hour"
  expect complaint("hour 5\n") == "tariff: missing offset"
}

test "the first bad line is reported, counting every line" {
  expect complaint("\n# note\nday 0\nday\n") == "tariff 3: range"
}

test "an unknown keyword is malformed, however few fields follow" {
  expect mistake_in(each("Hour 1", "week", "\t", "\t# note", "hour\t1", "\r")) == "malformed"
  expect complaint([0xff]) == "tariff 1: malformed"
}

test "too few fields come before a wrong form" {
  expect mistake_in(each("hour", "evening x y", "day", "free", "offset", "change x")) == "missing"
}

test "a wrong form comes before a range" {
  expect mistake_in(each("hour 0 0", "day 1 # note", "free 1000000000", "offset +14:01"))
    == "malformed"
  expect mistake_in(each("evening 0 18:00 24:00", "evening 0 18:00 06:00 x")) == "malformed"
}

test "a range comes before a repeat" {
  expect mistake_in(each("hour 0", "day 1000001", "free 1441", "evening 0 18:00 06:00")) == "range"
  expect mistake_in(each("hour 1", "day 2", "free 1440", "evening 1 00:00 00:00", "offset Z"))
    == "repeated"
}

test "changes rise strictly, by instant and not as written" {
  expect mistake_in(each("change 2025-01-01T00:00Z Z", "change 2025-01-01T00:59+01:00 Z"))
    == "order"
  expect mistake_in("change 2024-12-31T23:01-01:00 Z") == "none"
}

test "the 401st change is out of range, even if it's out of order too" {
  var text = "hour 1\noffset Z\n"
  for n in 0..400 {
    text += "change 2025-01-01T{(n / 60).zero_pad(2)}:{(n % 60).zero_pad(2)}Z Z\n"
  }

  expect parse(text).changes.size == 400
  expect complaint(text + "change {each(2024, 2026)}-01-01T00:00Z Z") == "tariff 403: range"
  expect complaint(text + "change 2026-01-01T00:00Z z") == "tariff 403: malformed"
}

test "an `on` line sets one kind's price on each of its days" {
  text = "on sun,sat hour 0100\nhour 1\non 2000-01-01/2000-01-02 day 0\noffset Z\n"
    + "on 2000-01-01 evening none\nevening 1 18:00 06:00\non 2000-01-01 day 1000000"
  var expected = Calendar()
  expected.set(:hour, calendar.Days { form: :weekdays, numbers: [5, 6] }, 100)
  expected.set(:day, calendar.Days { form: :span, numbers: [10_957, 10_958] }, 0)
  expected.set(:evening, calendar.Days { form: :date, numbers: [10_957] }, none)
  expected.set(:day, calendar.Days { form: :date, numbers: [10_957] }, 1_000_000)
  expect parse(text).calendar == expected
}

test "a bad `on` line gets the first word that applies" {
  expect mistake_in(each("on", "on x", "on x y")) == "missing"
  expect mistake_in(each("on sun day 1 1", "on sun week 1", "on sun,sun hour 0", "on sun day None"))
    == "malformed"
  expect mistake_in(each("on sun hour none", "on 2025-01-02/2025-01-01 hour none")) == "malformed"
  expect mistake_in(each("on sun hour 0", "on sun evening 0", "on sun day 1000001")) == "range"
  expect mistake_in("on 2025-01-02/2025-01-01 day {each("1", "none")}") == "range"
}

test "an `on` line repeats one with the same kind and form that names one of its days" {
  text = "hour 1\noffset Z\non sat,sun day none\non 2025-07-04 day 1\n"
    + "on 2025-07-02/2025-07-05 day 1\n"
  days = each("mon,sun", "2025-07-04", "2025-07-05/2025-07-05", "2025-07-01/2025-07-31")
  expect complaint(text + "on {days} day {each("1", "none")}") == "tariff 6: repeated"
  expect complaint(text + "on {days} day 1000001") == "tariff 6: range"
  expect complaint(text + "on {days} hour 1") == "none"
  expect complaint(text + "on {each("fri", "2025-07-05", "2025-07-06/2025-07-09")} day 1") == "none"
}

test "the 1,001st `on` line is out of range, even if it's repeated too" {
  var text = "hour 1\noffset Z\n"
  for n in 0..1000 {
    text += "on {2000 + n / 10}-01-1{n % 10} {["hour", "day"][n % 2]} 1\n"
  }

  expect complaint(text) == "none"
  expect complaint(text + "on {each("sun", "2000-01-10")} hour 1") == "tariff 1003: range"
  expect complaint(text + "on sun hour none") == "tariff 1003: malformed"
}

test "an `on` line for `free` sets the free minutes of each of its days, and no price" {
  text = "on sun,sat free 0120\nhour 1\non 2000-01-01/2000-01-02 free 1440\noffset Z\n"
    + "on 2000-01-01 free 0"
  var expected = Calendar()
  expected.set(:free, calendar.Days { form: :weekdays, numbers: [5, 6] }, 120)
  expected.set(:free, calendar.Days { form: :span, numbers: [10_957, 10_958] }, 1440)
  expected.set(:free, calendar.Days { form: :date, numbers: [10_957] }, 0)
  expect parse(text) == Tariff { hour: 1, offset: 0, calendar: expected }
}

test "a bad `on` line for `free` gets the first word that applies" {
  expect mistake_in(each("on sun free", "on x free")) == "missing"
  expect mistake_in(each("on sun free 1 1", "on sun Free 1", "on x free 1441")) == "malformed"
  expect mistake_in("on {each("sun", "2025-01-02/2025-01-01")} free none") == "malformed"
  expect mistake_in(each("on sun free 1441", "on 2025-01-02/2025-01-01 free 1")) == "range"
}

test "an `on` line for `free` only repeats another, in the same form, that names one of its days" {
  text = "hour 1\noffset Z\non sat,sun free 0\non 2025-07-04 free 1\n"
    + "on 2025-07-02/2025-07-05 free 1\non fri day 1\n"
  days = each("mon,sun", "2025-07-04", "2025-07-05/2025-07-05", "2025-07-01/2025-07-31")
  expect complaint(text + "on {days} free {each(0, 1)}") == "tariff 7: repeated"
  expect complaint(text + "on {days} free 1441") == "tariff 7: range"
  expect complaint(text + "on {days} {each("hour", "day")} 1") == "none"
  expect complaint(text + "on {each("fri", "2025-07-05", "2025-07-06/2025-07-09")} free 1")
    == "none"
}

test "lines for `free` and for prices count towards the same 1,000" {
  var text = "hour 1\noffset Z\n"
  for n in 0..1000 {
    text += "on {2000 + n / 10}-01-1{n % 10} {["free", "day"][n % 2]} 1\n"
  }

  expect complaint(text) == "none"
  expect complaint(text + "on {each("sun", "2000-01-10")} {each("free", "hour")} 1")
    == "tariff 1003: range"
  expect complaint(text + "on sun free none") == "tariff 1003: malformed"
}

test "an `on` line for evenings needs a plain one, which is asked for last" {
  line = "on sat evening {each("400", "none")}\n"
  expect complaint(line) == "tariff: missing hour"
  expect complaint(line + "hour 1") == "tariff: missing offset"
  expect complaint(line + "hour 1\noffset Z") == "tariff: missing evening"
  expect complaint(line + "hour 1\noffset Z\nday 0") == "tariff 4: range"
}

test "a damaged tariff is read, or refused with a message" (position: u8, new_byte: u8?) {
  var text = concat([
    "# city\r\nhour 250\nevening 600 18:00 06:00\nday 1500\nfree 10\noffset +01:00\n",
    "change 2025-03-30T01:00Z +02:00\nchange 2025-10-26T03:00+02:00 -01:00\n",
    "on sat,sun hour 100\non 2025-07-01/2025-08-31 day none\non 2025-12-25 day 0\n",
    "on sat free 120\n",
  ])

  at = Int(position) % text.size
  if new_byte is some(byte) { text[at] = byte } else { text.truncate(at) }
  message = complaint(text)
  expect message == "none" or message.starts_with("tariff")
}
