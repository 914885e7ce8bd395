import time

// 2025-07-06.
const sunday = 20_275

test "a date outranks a span, which outranks weekdays, which outrank the plain line" {
  var calendar = Calendar()
  calendar.set(:day, Days { form: :date, numbers: [sunday] }, 1)
  calendar.set(:day, Days { form: :span, numbers: [sunday, sunday + 7] }, 2)
  calendar.set(:day, Days { form: :weekdays, numbers: [6] }, 3)

  expect calendar.price(:day, sunday, 4) == 1
  expect calendar.price(:day, sunday + 7, 4) == 2
  expect calendar.price(:day, sunday + 14, 4) == 3
  expect calendar.price(:day, sunday + 1, 4) == 4
  expect calendar.price(:day, sunday + 1, none) is none
  expect calendar.price(each(:hour, :evening), sunday, 4) == 4
}

test "a day that a ticket isn't sold for doesn't fall back to a lower rank" {
  var calendar = Calendar()
  calendar.set(:evening, Days { form: :date, numbers: [sunday] }, none)
  calendar.set(:evening, Days { form: :weekdays, numbers: [6] }, 3)
  expect calendar.price(:evening, sunday, 4) is none
}

test "days only clash if they have the same kind and form" {
  var calendar = Calendar()
  calendar.set(:day, Days { form: :span, numbers: [sunday, sunday + 1] }, none)

  expect calendar.has_any(:day, Days { form: :span, numbers: [sunday - 1, sunday] })
  expect not calendar.has_any(:day, Days { form: :span, numbers: [sunday - 1] })
  expect not calendar.has_any(:day, Days { form: :date, numbers: [sunday] })
  expect not calendar.has_any(:hour, Days { form: :span, numbers: [sunday] })
}

test "weekdays agree with std's calendar, before 1970 too" {
  for day in -10..50_000 {
    expect weekday(day) == time.date(Moment.from_seconds(day * 86_400)).weekday() - 1
  }
}
