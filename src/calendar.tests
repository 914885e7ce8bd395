import time

// 2025-07-06.
const sunday = 20_275

test "a date outranks a span, which outranks weekdays, which outrank the plain line" {
  term = each(Term.all)
  var calendar = Calendar()
  calendar.set(term, Days { form: :date, numbers: [sunday] }, 1)
  calendar.set(term, Days { form: :span, numbers: [sunday, sunday + 7] }, 2)
  calendar.set(term, Days { form: :weekdays, numbers: [6] }, 3)

  expect calendar.amount(term, sunday, 4) == 1
  expect calendar.amount(term, sunday + 7, 4) == 2
  expect calendar.amount(term, sunday + 14, 4) == 3
  expect calendar.amount(term, sunday + 1, 4) == 4
  expect calendar.amount(term, sunday + 1, none) is none
  for other in Term.all.filter(other => other != term) {
    expect not calendar.varies(other) and calendar.amount(other, sunday, 4) == 4
  }
}

test "a day with 0 free minutes doesn't fall back to a lower rank" {
  var calendar = Calendar()
  calendar.set(:free, Days { form: :date, numbers: [sunday] }, 0)
  calendar.set(:free, Days { form: :span, numbers: [sunday, sunday + 7] }, 30)
  expect calendar.free_minutes(sunday, 10) == 0
  expect calendar.free_minutes(sunday + 7, 10) == 30
}

test "a day that a ticket isn't sold for doesn't fall back to a lower rank" {
  var calendar = Calendar()
  calendar.set(:evening, Days { form: :date, numbers: [sunday] }, none)
  calendar.set(:evening, Days { form: :weekdays, numbers: [6] }, 3)
  expect calendar.amount(:evening, sunday, 4) is none
}

test "days only clash if they have the same term and form" {
  term = each(Term.day, :free)
  amount: Amount? = if term is :day { none } else { 0 }
  var calendar = Calendar()
  calendar.set(term, Days { form: :span, numbers: [sunday, sunday + 1] }, amount)

  expect calendar.has_any(term, Days { form: :span, numbers: [sunday - 1, sunday] })
  expect not calendar.has_any(term, Days { form: :span, numbers: [sunday - 1] })
  expect not calendar.has_any(term, Days { form: :date, numbers: [sunday] })
  expect not calendar.has_any(:hour, Days { form: :span, numbers: [sunday] })
}

test "weekdays agree with std's calendar, before 1970 too" {
  for day in -10..50_000 {
    expect weekday(day) == time.date(Moment.from_seconds(day * 86_400)).weekday() - 1
  }
}
