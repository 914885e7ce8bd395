// 2025-07-06.
const sunday = 20_275

test "a date outranks a span, which outranks weekdays, which outrank the plain line" {
  var free = FreeCalendar()
  free.set(Days { form: :date, numbers: [sunday] }, 0)
  free.set(Days { form: :span, numbers: [sunday, sunday + 7] }, 30)
  free.set(Days { form: :weekdays, numbers: [6] }, 120)

  expect free.minutes_on(sunday, 10) == 0
  expect free.minutes_on(sunday + 7, 10) == 30
  expect free.minutes_on(sunday + 14, 10) == 120
  expect free.minutes_on(sunday + 1, 10) == 10
}

test "days only clash if they have the same form" {
  var free = FreeCalendar()
  free.set(Days { form: :span, numbers: [sunday, sunday + 1] }, 0)

  expect free.has_any(Days { form: :span, numbers: [sunday - 1, sunday] })
  expect not free.has_any(Days { form: :span, numbers: [sunday - 1] })
  expect not free.has_any(Days { form: :date, numbers: [sunday] })
}
