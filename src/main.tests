// These tests run the real main on a simulated machine.
import server/scenarios { CommandResult, becomes_true, run_command, start_command }

fn with_tariff(tariff: Str, scene: fn()) {
  scenarios.run(main, autostart: false, files: [("t.txt", tariff)], scene)
}

fn expect_run(tariff: Str, input: Str, expected: CommandResult) {
  with_tariff(tariff, () => { expect run_command("t.txt", input: input) == expected })
}

fn stopped(message: Str) -> CommandResult { CommandResult { exit_code: 2, stderr: "{message}\n" } }

const hourly = "hour 250\noffset Z\n"
const city_prices = "hour 250\nevening 600 18:00 06:00\nday 1500\n"
const city = city_prices + "free 10\noffset +01:00\n"
const summer_time = "change 2025-03-30T01:00Z +02:00\nchange 2025-10-26T01:00Z +01:00\n"
const shoppers = city + summer_time + "on sat,sun free 120\n"
const one_hour = "2025-01-15T09:00Z 2025-01-15T10:00Z\n"

test "example: the free minutes and hour tickets" with scenarios {
  input = "2025-01-15T09:00+01:00 2025-01-15T09:00+01:00\n"
    + "2025-01-15T09:00+01:00 2025-01-15T09:10+01:00\n"
    + "2025-01-15T09:00+01:00 2025-01-15T09:11+01:00\n"
    + "2025-01-15T09:00+01:00 2025-01-15T11:00+01:00\n"
    + "2025-01-15T08:00Z 2025-01-15T11:01+01:00\n"
  expected = CommandResult { stdout: "0 0 0 0\n0 0 0 0\n250 1 0 0\n500 2 0 0\n750 3 0 0\n" }
  expect_run(city, input, expected)
}

test "example: evening tickets" with scenarios {
  input = "2025-01-15T17:30+01:00 2025-01-15T23:00+01:00\n"
    + "2025-01-15T19:00+01:00 2025-01-15T21:00+01:00\n"
    + "2025-01-15T19:00+01:00 2025-01-15T21:01+01:00\n"
    + "2025-01-15T19:00+01:00 2025-01-16T06:00+01:00\n"
    + "2025-01-15T19:00+01:00 2025-01-16T06:01+01:00\n"
  expected = CommandResult { stdout: "850 1 1 0\n500 2 0 0\n600 0 1 0\n600 0 1 0\n850 1 1 0\n" }
  expect_run(city, input, expected)
}

test "example: day tickets" with scenarios {
  tariff = "# city\n\noffset +01:00\nday 1500\nevening 600 18:00 06:00\nhour 250\n"
  input = "2025-01-15T09:00+01:00 2025-01-15T15:00+01:00\n"
    + "2025-01-15T08:00+01:00 2025-01-15T23:00+01:00\n"
    + "2025-01-15T08:00+01:00 2025-01-16T05:00+01:00"
  expected = CommandResult { stdout: "1500 0 0 1\n1500 0 0 1\n2100 0 1 1\n" }
  expect_run(tariff, input, expected)
}

test "example: a night when the clocks go forward" with scenarios {
  tariff = city_prices + "offset +01:00\n" + summer_time
  input = "2025-03-30T01:30+01:00 2025-03-30T03:30+02:00\n"
    + "2025-03-29T23:00+01:00 2025-03-30T06:00+02:00\n"
    + "2025-03-29T23:00+01:00 2025-03-30T06:01+02:00\n"
    + "2025-03-30T00:00+01:00 2025-03-31T00:00+02:00\n"
    + "2025-03-30T00:00+01:00 2025-03-31T00:01+02:00\n"
  expected = CommandResult { stdout: "250 1 0 0\n600 0 1 0\n850 1 1 0\n1500 0 0 1\n1750 1 0 1\n" }
  expect_run(tariff, input, expected)
}

test "example: a night when the clocks go back" with scenarios {
  tariff = city + summer_time
  input = "2025-10-26T02:50+02:00 2025-10-26T02:10+01:00\n"
    + "2025-10-26T02:30+02:00 2025-10-26T02:30+01:00\n"
    + "2025-10-25T20:00+02:00 2025-10-26T06:00+01:00\n"
  expected = CommandResult { stdout: "250 1 0 0\n250 1 0 0\n600 0 1 0\n" }
  expect_run(tariff, input, expected)
}

test "example: a clock set back across midnight" with scenarios {
  tariff = "hour 100\nday 150\noffset Z\nchange 2025-06-02T00:30Z -01:00\n"
  input = "2025-06-02T00:00Z 2025-06-03T01:00Z\n"
    + "2025-06-02T00:00Z 2025-06-03T01:01Z\n"
    + "2025-06-01T23:00Z 2025-06-02T02:00Z\n"
  expected = CommandResult { stdout: "150 0 0 1\n250 1 0 1\n250 1 0 1\n" }
  expect_run(tariff, input, expected)
}

test "example: the longest stay" with scenarios {
  tariff = "hour 1\noffset Z\n"
  input = "2025-01-01T00:00Z 2026-01-02T00:00Z\n" + "2025-01-01T00:00Z 2026-01-02T00:01Z\n"
  expected = CommandResult {
    exit_code: 1,
    stdout: "8784 8784 0 0\n-\n",
    stderr: "stay 2: toolong\n",
  }

  expect_run(tariff, input, expected)
}

test "example: refused stays" with scenarios {
  tariff = hourly
  input = "2025-01-15T09:00Z 2025-01-15T10:00Z\n"
    + "\n"
    + "2025-02-30T09:00Z 2025-03-01T09:00Z\n"
    + "2025-01-15T10:00Z 2025-01-15T09:59Z\n"
    + "2025-01-15T09:00Z 2025-01-15T10:01Z\n"
  expected = CommandResult {
    exit_code: 1,
    stdout: "250 1 0 0\n-\n-\n-\n500 2 0 0\n",
    stderr: "stay 2: missing\nstay 3: malformed\nstay 4: reversed\n",
  }

  expect_run(tariff, input, expected)
}

test "example: a tariff with no hour" with scenarios {
  tariff = "day 1500\noffset Z\n"
  input = "2025-01-15T09:00Z 2025-01-15T10:00Z\n"
  expected = stopped("tariff: missing hour")
  expect_run(tariff, input, expected)
}

test "example: changes out of order" with scenarios {
  tariff = "hour 250\noffset +01:00\n"
    + "change 2025-10-26T01:00Z +01:00\nchange 2025-03-30T01:00Z +02:00\n"
  input = ""
  expected = stopped("tariff 4: order")
  expect_run(tariff, input, expected)
}

test "example: a price of 0" with scenarios {
  tariff = "hour 0\noffset Z\n"
  input = ""
  expected = stopped("tariff 1: range")
  expect_run(tariff, input, expected)
}

test "example: weekend prices" with scenarios {
  tariff = city + "on sat,sun hour 100\non sun,sat day 500\n"
  input = "2025-01-17T14:00+01:00 2025-01-19T20:00+01:00\n"
    + "2025-01-15T09:00+01:00 2025-01-15T11:00+01:00\n"
    + "2025-01-18T09:00+01:00 2025-01-18T11:00+01:00\n"
    + "2025-01-18T09:00+01:00 2025-01-18T14:00+01:00\n"
    + "2025-01-17T23:00+01:00 2025-01-18T01:00+01:00\n"
    + "2025-01-17T23:59+01:00 2025-01-18T00:30+01:00\n"
    + "2025-01-17T23:00Z 2025-01-18T00:00Z\n"
    + "2025-01-19T22:00+01:00 2025-01-20T00:59+01:00\n"
    + "2025-01-19T22:00+01:00 2025-01-20T01:00+01:00\n"
    + "2025-01-20T00:20+01:00 2025-01-20T00:59+01:00\n"
    + "2025-01-20T00:20+01:00 2025-01-20T01:00+01:00\n"
  stdout = "2500 0 0 3\n500 2 0 0\n200 2 0 0\n500 0 0 1\n350 2 0 0\n250 1 0 0\n100 1 0 0\n"
    + "300 3 0 0\n450 3 0 0\n100 1 0 0\n250 1 0 0\n"
  expect_run(tariff, input, CommandResult { stdout })
}

test "example: a season, with dates that outrank it" with scenarios {
  tariff = "on 2025-07-14 day 300\non 2025-07-01/2025-08-31 day 2000\nhour 250\nday 1500\n"
    + "offset Z\non sun day 500\non sun hour 120\non 2025-08-15 day none\n"
  input = "2025-06-29T08:00Z 2025-06-29T20:00Z\n"
    + "2025-06-30T08:00Z 2025-06-30T20:00Z\n"
    + "2025-07-01T08:00Z 2025-07-01T20:00Z\n"
    + "2025-07-06T08:00Z 2025-07-06T20:00Z\n"
    + "2025-07-14T08:00Z 2025-07-14T20:00Z\n"
    + "2025-08-15T08:00Z 2025-08-15T20:00Z\n"
    + "2025-08-31T00:00Z 2025-08-31T20:00Z\n"
    + "2025-09-01T08:00Z 2025-09-01T20:00Z\n"
  stdout = "500 0 0 1\n1500 0 0 1\n2000 0 0 1\n1440 12 0 0\n300 0 0 1\n3000 12 0 0\n2000 0 0 1\n"
    + "1500 0 0 1\n"
  expect_run(tariff, input, CommandResult { stdout })
}

test "example: evenings with their own prices" with scenarios {
  tariff = "hour 250\non fri evening 900\non sat evening none\non sun evening 300\n"
    + "on sun day 700\nevening 600 18:00 06:00\noffset +01:00\n"
  input = "2025-01-17T19:00+01:00 2025-01-18T05:00+01:00\n"
    + "2025-01-18T01:00+01:00 2025-01-18T06:00+01:00\n"
    + "2025-01-18T19:00+01:00 2025-01-18T23:00+01:00\n"
    + "2025-01-19T01:00+01:00 2025-01-19T05:00+01:00\n"
    + "2025-01-20T01:00+01:00 2025-01-20T05:00+01:00\n"
    + "2025-01-20T08:00+01:00 2025-01-20T17:00+01:00\n"
  stdout = "900 0 1 0\n900 0 1 0\n1000 4 0 0\n700 0 0 1\n300 0 1 0\n2250 9 0 0\n"
  expect_run(tariff, input, CommandResult { stdout })
}

test "example: free days" with scenarios {
  tariff = city + "on sun day 0\non 2025-12-25/2025-12-26 day 0\n"
  input = "2025-01-19T09:00+01:00 2025-01-19T09:10+01:00\n"
    + "2025-01-19T09:00+01:00 2025-01-19T09:11+01:00\n"
    + "2025-01-19T20:00+01:00 2025-01-20T00:00+01:00\n"
    + "2025-01-19T20:00+01:00 2025-01-20T00:05+01:00\n"
    + "2025-01-19T23:30+01:00 2025-01-20T00:20+01:00\n"
    + "2025-01-18T23:55+01:00 2025-01-19T12:00+01:00\n"
    + "2025-12-25T10:00+01:00 2025-12-26T10:00+01:00\n"
  stdout = "0 0 0 0\n0 0 0 1\n0 0 0 1\n250 1 0 1\n250 1 0 0\n250 1 0 1\n0 0 0 2\n"
  expect_run(tariff, input, CommandResult { stdout })
}

test "example: an early hour ticket when the clock is set back across midnight" with scenarios {
  tariff =
    "hour 100\noffset Z\nchange 2025-06-02T00:30Z -01:00\non sun hour 10\n" + "on mon day 150\n"
  input = "2025-06-02T00:30Z 2025-06-02T00:59Z\n"
    + "2025-06-02T00:59Z 2025-06-02T01:29Z\n"
    + "2025-06-02T00:00Z 2025-06-03T01:00Z\n"
    + "2025-06-01T23:00Z 2025-06-03T01:01Z\n"
  stdout = "10 1 0 0\n100 1 0 0\n150 0 0 1\n260 2 0 1\n"
  expect_run(tariff, input, CommandResult { stdout })
}

test "example: spans that share a day" with scenarios {
  tariff = "hour 250\noffset Z\non 2025-07-01/2025-07-31 day 2000\n"
    + "on 2025-07-31/2025-08-31 day 2000\n"
  expect_run(tariff, one_hour, stopped("tariff 4: repeated"))
}

test "example: an hour ticket can't cost 0" with scenarios {
  tariff = "hour 250\noffset Z\non sun hour 100\non sat,sun hour 0\n"
  expect_run(tariff, one_hour, stopped("tariff 4: range"))
}

test "example: evening prices with no plain evening line" with scenarios {
  tariff = "hour 250\noffset Z\non sat evening 400\n"
  expect_run(tariff, one_hour, stopped("tariff: missing evening"))
}

test "example: two free hours at weekends" with scenarios {
  input = "2025-01-18T10:00+01:00 2025-01-18T12:00+01:00\n"
    + "2025-01-18T10:00+01:00 2025-01-18T12:01+01:00\n"
    + "2025-01-15T10:00+01:00 2025-01-15T12:00+01:00\n"
    + "2025-01-15T10:00+01:00 2025-01-15T10:10+01:00\n"
    + "2025-01-19T09:00+01:00 2025-01-19T15:00+01:00\n"
  stdout = "0 0 0 0\n750 3 0 0\n500 2 0 0\n0 0 0 0\n1500 0 0 1\n"
  expect_run(shoppers, input, CommandResult { stdout })
}

test "example: the free minutes go by the site's day of arrival" with scenarios {
  input = "2025-01-17T23:30+01:00 2025-01-18T00:30+01:00\n"
    + "2025-01-17T23:59+01:00 2025-01-18T01:59+01:00\n"
    + "2025-01-18T00:00+01:00 2025-01-18T02:00+01:00\n"
    + "2025-01-17T23:00Z 2025-01-18T01:00Z\n"
    + "2025-01-18T00:30+03:00 2025-01-18T01:20+03:00\n"
    + "2025-01-18T23:30+01:00 2025-01-19T01:00+01:00\n"
  stdout = "250 1 0 0\n500 2 0 0\n0 0 0 0\n0 0 0 0\n250 1 0 0\n0 0 0 0\n"
  expect_run(shoppers, input, CommandResult { stdout })
}

test "example: free minutes for a season, with dates that outrank it" with scenarios {
  tariff = city
    + summer_time
    + "on 2025-12-20 free 0\non sat,sun free 120\n"
    + "on 2025-12-01/2025-12-24 free 30\non 2025-12-14 free 240\n"
  input = "2025-11-29T10:00+01:00 2025-11-29T12:00+01:00\n"
    + "2025-12-06T10:00+01:00 2025-12-06T10:30+01:00\n"
    + "2025-12-06T10:00+01:00 2025-12-06T10:31+01:00\n"
    + "2025-12-24T10:00+01:00 2025-12-24T10:30+01:00\n"
    + "2025-12-25T10:00+01:00 2025-12-25T10:30+01:00\n"
    + "2025-12-14T10:00+01:00 2025-12-14T14:00+01:00\n"
    + "2025-12-20T10:00+01:00 2025-12-20T10:01+01:00\n"
    + "2025-12-20T10:00+01:00 2025-12-20T10:00+01:00\n"
  stdout = "0 0 0 0\n0 0 0 0\n250 1 0 0\n0 0 0 0\n250 1 0 0\n0 0 0 0\n250 1 0 0\n0 0 0 0\n"
  expect_run(tariff, input, CommandResult { stdout })
}

test "example: free minutes with no plain line, beside prices for the same days" with scenarios {
  tariff = "hour 250\noffset Z\non sat,sun free 60\non sat,sun hour 100\non sun day 0\n"
  input = "2025-01-18T10:00Z 2025-01-18T11:00Z\n"
    + "2025-01-18T10:00Z 2025-01-18T11:01Z\n"
    + "2025-01-19T10:00Z 2025-01-19T11:00Z\n"
    + "2025-01-19T10:00Z 2025-01-19T11:01Z\n"
    + "2025-01-20T10:00Z 2025-01-20T10:01Z\n"
  stdout = "0 0 0 0\n200 2 0 0\n0 0 0 0\n0 0 0 1\n250 1 0 0\n"
  expect_run(tariff, input, CommandResult { stdout })
}

test "example: weekend free minutes when the clocks change" with scenarios {
  input = "2025-03-30T01:00+01:00 2025-03-30T04:00+02:00\n"
    + "2025-10-26T01:30+02:00 2025-10-26T02:30+01:00\n"
    + "2025-10-26T01:30+02:00 2025-10-26T02:31+01:00\n"
    + "2025-07-04T22:00Z 2025-07-05T00:00Z\n"
  stdout = "0 0 0 0\n0 0 0 0\n600 0 1 0\n0 0 0 0\n"
  expect_run(shoppers, input, CommandResult { stdout })
}

test "example: too many free minutes" with scenarios {
  tariff = "hour 250\noffset Z\non sat free 1440\non sun free 1441\n"
  input = "2025-01-19T10:00Z 2025-01-19T11:00Z\n"
  expect_run(tariff, input, stopped("tariff 4: range"))
}

test "example: free minutes twice for one weekday" with scenarios {
  tariff = "hour 250\noffset Z\non sat,sun free 120\non sun hour 100\non sun,mon free 120\n"
  input = "2025-01-19T10:00Z 2025-01-19T11:00Z\n"
  expect_run(tariff, input, stopped("tariff 5: repeated"))
}

test "example: free minutes can't be `none`" with scenarios {
  tariff = "hour 250\noffset Z\non sun free none\n"
  input = "2025-01-19T10:00Z 2025-01-19T11:00Z\n"
  expect_run(tariff, input, stopped("tariff 3: malformed"))
}

test "example: with only hour tickets, each hour that's begun is charged" with scenarios {
  input = "2025-01-15T09:00Z 2025-01-15T10:01Z\n"
    + "2025-01-16T01:00Z 2025-01-16T23:01Z\n"
    + "2025-01-15T09:00Z 2025-01-15T19:01Z\n"
  expect_run(hourly, input, CommandResult { stdout: "500 2 0 0\n5750 23 0 0\n2750 11 0 0\n" })
}

test "example: a header line is refused like any other" with scenarios {
  input = "arrival departure\n2025-01-15T09:00Z 2025-01-15T10:01Z"
  expected = CommandResult { exit_code: 1, stdout: "-\n500 2 0 0\n", stderr: "stay 1: malformed\n" }
  expect_run(hourly, input, expected)
}

test "example: a tariff that's cut short may pass for a good one" with scenarios {
  input = "2025-01-15T09:00Z 2025-01-15T10:01Z\n"
  expect_run(hourly + "day 15", input, CommandResult { stdout: "15 0 0 1\n" })
}

test "example: a whole day's free minutes on Sunday spill into Monday" with scenarios {
  tariff = hourly + "free 10\non sun free 1440\n"
  input = "2025-01-20T08:00Z 2025-01-20T18:00Z\n"
    + "2025-01-20T08:00Z 2025-01-20T23:59Z\n"
    + "2025-01-20T08:00Z 2025-01-21T00:00Z\n"
    + "2025-01-21T08:00Z 2025-01-21T18:00Z\n"
  expect_run(tariff, input, CommandResult {
    stdout: "0 0 0 0\n0 0 0 0\n4000 16 0 0\n2500 10 0 0\n",
  })
}

test "example: a free Sunday doesn't spill into Monday" with scenarios {
  tariff = hourly + "free 10\non sun day 0\n"
  input = "2025-01-19T08:00Z 2025-01-19T18:00Z\n"
    + "2025-01-19T22:00Z 2025-01-20T01:00Z\n"
    + "2025-01-20T08:00Z 2025-01-20T18:00Z\n"
  expect_run(tariff, input, CommandResult { stdout: "0 0 0 1\n250 1 0 1\n2500 10 0 0\n" })
}

test "example: a stay that's let off has no ticket, but one in a free day does" with scenarios {
  tariff = hourly + "free 10\non sun free 120\non 2025-01-27 day 0\n"
  input = "2025-01-20T00:20Z 2025-01-20T01:59Z\n"
    + "2025-01-20T00:20Z 2025-01-20T02:00Z\n"
    + "2025-01-19T23:58Z 2025-01-20T01:59Z\n"
    + "2025-01-27T00:20Z 2025-01-27T01:59Z\n"
    + "2025-01-27T00:20Z 2025-01-27T00:30Z\n"
  stdout = "0 0 0 0\n500 2 0 0\n750 3 0 0\n0 0 0 1\n0 0 0 0\n"
  expect_run(tariff, input, CommandResult { stdout })
}

test "example: a span of one day is a span, for prices and for free minutes" with scenarios {
  tariff = hourly
    + "on wed hour 300\non 2025-01-15/2025-01-15 hour 200\non 2025-01-15 hour 100\n"
    + "on 2025-01-22/2025-01-22 hour 200\n"
    + "on 2025-01-15/2025-01-15 free 30\non 2025-01-22 free 0\non wed free 20\n"
  input = "2025-01-15T10:00Z 2025-01-15T10:30Z\n"
    + "2025-01-15T10:00Z 2025-01-15T10:31Z\n"
    + "2025-01-22T10:00Z 2025-01-22T10:01Z\n"
    + "2025-01-29T10:00Z 2025-01-29T10:20Z\n"
    + "2025-01-29T10:00Z 2025-01-29T10:21Z\n"
    + "2025-01-30T10:00Z 2025-01-30T10:01Z\n"
  stdout = "0 0 0 0\n100 1 0 0\n200 1 0 0\n0 0 0 0\n300 1 0 0\n250 1 0 0\n"
  expect_run(tariff, input, CommandResult { stdout })
}

test "example: the lines for a day that the clock skips have no effect" with scenarios {
  tariff = "hour 250\nday 1500\noffset -10:00\nchange 2011-12-30T10:00Z +14:00\n"
    + "on 2011-12-29 hour 100\non 2011-12-30 hour 1\non 2011-12-30 day 0\non 2011-12-30 free 1440\n"
  input = "2011-12-29T00:00-10:00 2012-01-01T00:00+14:00\n"
    + "2011-12-31T00:10+14:00 2011-12-31T00:59+14:00\n"
    + "2011-12-31T00:10+14:00 2011-12-31T01:00+14:00\n"
  expect_run(tariff, input, CommandResult { stdout: "3000 0 0 2\n100 1 0 0\n250 1 0 0\n" })
}

test "example: an evening ticket from noon to noon" with scenarios {
  tariff = "hour 250\nevening 1000 12:00 12:00\noffset Z\n"
  input = "2025-01-15T12:00Z 2025-01-16T12:00Z\n"
    + "2025-01-15T12:00Z 2025-01-16T12:01Z\n"
    + "2025-01-15T13:00Z 2025-01-15T17:00Z\n"
    + "2025-01-15T10:00Z 2025-01-15T14:00Z\n"
  stdout = "1000 0 1 0\n1250 1 1 0\n1000 0 1 0\n1000 4 0 0\n"
  expect_run(tariff, input, CommandResult { stdout })
}

test "example: a tie goes to the day ticket, then the evening one, if it's sold" with scenarios {
  tariff = "hour 500\nevening 500 18:00 06:00\nday 500\noffset Z\non thu day none\n"
  input = "2025-01-15T19:00Z 2025-01-15T20:00Z\n"
    + "2025-01-16T19:00Z 2025-01-16T20:00Z\n"
    + "2025-01-16T10:00Z 2025-01-16T11:00Z\n"
  expect_run(tariff, input, CommandResult { stdout: "500 0 0 1\n500 0 1 0\n500 1 0 0\n" })
}

test "example: spaces and CR LF are allowed, but no tab, third field or seconds" with scenarios {
  tariff = "  # gate 2\r\nhour  0250\r\n\r\n offset -00:00 \r\n"
  input = "  2025-01-15T09:00Z   2025-01-15T10:01Z \r\n"
    + "2025-01-15T09:00Z\t2025-01-15T10:01Z\r\n"
    + "2025-01-15T09:00Z 2025-01-15T10:01Z AB123\r\n"
    + "2025-01-15T09:00:00Z 2025-01-15T10:01:00Z\r\n"
    + "2025-01-15T09:00Z 2025-01-15T10:01Z\r"  // With no LF after it, this CR isn't dropped.
  expected = CommandResult {
    exit_code: 1,
    stdout: "500 2 0 0\n-\n-\n-\n-\n",
    stderr: "stay 2: missing\nstay 3: malformed\nstay 4: malformed\nstay 5: malformed\n",
  }

  expect_run(tariff, input, expected)
}

test "example: a span that ends before it begins" with scenarios {
  tariff = hourly + "on 2025-07-01/2025-08-31 free 30\non 2025-08-31/2025-07-01 free 30\n"
  expect_run(tariff, "2025-01-15T09:00Z 2025-01-15T10:01Z\n", stopped("tariff 4: range"))
}

test "example: a tariff file that isn't there" with scenarios {
  input = "2025-01-15T09:00Z 2025-01-15T10:01Z\n"
  with_tariff(hourly, () => {
    expect run_command("absent.txt", input: input) == stopped("unreadable")
  })
}

test "arriving on Monday costs no more than arriving on Sunday night (R18)" with scenarios {
  input = "2025-01-19T23:30+01:00 2025-01-20T01:00+01:00\n"
    + "2025-01-20T00:10+01:00 2025-01-20T01:00+01:00\n"
    + "2025-01-20T01:00+01:00 2025-01-20T01:59+01:00\n"
    + "2025-01-20T01:00+01:00 2025-01-20T02:00+01:00\n"
  expect_run(shoppers, input, CommandResult { stdout: "0 0 0 0\n0 0 0 0\n0 0 0 0\n250 1 0 0\n" })
}

test "there's exactly one argument, and it's a path" with scenarios {
  with_tariff(hourly, () => {
    expect run_command("") == stopped("usage")
    expect run_command("t.txt t.txt") == stopped("usage")
    expect run_command("absent", input: one_hour) == stopped("unreadable")
    expect run_command("--help") == stopped("unreadable")
  })
}

test "empty input gives empty output" with scenarios { expect_run(hourly, "", CommandResult {}) }

test "each stay is answered as it arrives, until nobody reads the answers" with scenarios {
  with_tariff(hourly, () => {
    process = start_command("t.txt")
    process.type_text(one_hour)
    expect becomes_true(1s, () => process.stdout() == "250 1 0 0\n")

    process.close_output()
    process.type_text(one_hour)
    expect process.wait_for_exit(1m) == 2
    expect process.stderr() == "output\n"
  })
}
