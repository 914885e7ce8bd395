import ./calendar { Amount, Days, Term }
import ./cases { Case, OnLines, random_case }
import ./clock { Change }
import ./model
import ./tariff { Evening }

// The prices of SPEC.md's examples, at a site whose clock reads the same as the minute.
const utc_city = Tariff {
  hour: 250,
  evening: Evening { price: 600, start: at(18, 0), end: at(6, 0) },
  day: 1500,
  free: 10,
  offset: 0,
}

// Hours past 23 fall on later days.
fn at(hour: Int, minute: Int) -> Int { hour * 60 + minute }

// Adds an `on` line for one date.
fn Tariff.on(take self, day: Int, term: Term, amount: Amount?) -> Tariff {
  @calendar.set(term, Days { form: :date, numbers: [day] }, amount)
  self
}

test "a stay past the free minutes is covered from its first minute" {
  expect price(utc_city, at(9, 0), at(9, each(0, 10))) == Quote {}
  expect price(utc_city, at(9, 0), at(9, 11)) == Quote { total: 250, hours: 1 }
  expect price(utc_city, at(9, 0), at(10, 1)) == Quote { total: 500, hours: 2 }
}

test "an hour ticket bridges the gap to the evening" {
  expect price(utc_city, at(17, 30), at(23, 0)) == Quote { total: 850, hours: 1, evenings: 1 }
}

test "a dearer plan wins if it lasts longer" {
  // At midnight the evening ticket has cost more than an hour would have, but it runs on to 03:00.
  tariff = Tariff { ..utc_city, evening: Evening { price: 600, start: at(23, 0), end: at(3, 0) } }
  expect price(tariff, at(23, 0), at(27, 0)) == Quote { total: 600, evenings: 1 }
}

test "an hour ticket can run across a whole evening" {
  tariff = Tariff { ..utc_city, evening: Evening { price: 1, start: at(12, 0), end: at(12, 10) } }
  expect price(tariff, at(11, 30), at(12, 30)) == Quote { total: 250, hours: 1 }
  expect price(tariff, at(11, 0), at(13, 10)) == Quote { total: 501, hours: 2, evenings: 1 }
}

test "an evening that ends when it starts lasts a whole day" {
  tariff = Tariff { ..utc_city, evening: Evening { price: 600, start: at(7, 0), end: at(7, 0) } }
  expect price(tariff, at(7, 0), at(31, 0)) == Quote { total: 600, evenings: 1 }
  expect price(tariff, at(7, 0), at(31, 1)) == Quote { total: 850, hours: 1, evenings: 1 }
}

test "ties go to fewest tickets, then most days, then most evenings" {
  expect price(utc_city, at(9, 0), at(15, 0)) == Quote { total: 1500, days: 1 }

  evening = Evening { price: 5, start: at(18, 0), end: at(6, 0) }
  level = Tariff { hour: 5, evening, day: 5, offset: 0 }
  expect price(level, at(19, 0), at(20, 0)) == Quote { total: 5, days: 1 }
  expect price(Tariff { ..level, day: none }, at(19, 0), at(20, 0))
    == Quote { total: 5, evenings: 1 }
}

test "a clock set back across midnight doesn't bring yesterday back" {
  changes: List<Change> = [Change { at: at(24, 30), offset: -60 }]
  tariff = Tariff { hour: 100, day: 150, offset: 0, changes }
  expect price(tariff, at(24, 0), at(49, 0)) == Quote { total: 150, days: 1 }
  expect price(tariff, at(12, 0), at(25, 0)) == Quote { total: 250, hours: 1, days: 1 }
}

test "a day that the clock skips needs no ticket" {
  changes: List<Change> = [Change { at: at(36, 0), offset: 720 }]
  tariff = Tariff { hour: 100, day: 150, offset: -720, changes }
  expect price(tariff, at(12, 0), at(60, 0)) == Quote { total: 300, days: 2 }
}

test "each day ticket has its own day's price, with or without a plain line" {
  expect price(utc_city.on(1, :day, 700), at(9, 0), at(40, 0)) == Quote { total: 2200, days: 2 }
  expect price(Tariff { hour: 250, offset: 0 }.on(1, :day, 700), at(22, 0), at(49, 0))
    == Quote { total: 1450, hours: 3, days: 1 }
}

test "an evening has the price of the day that it began on, if it's sold for that day" {
  tariff = utc_city.on(0, :evening, 900).on(1, :evening, none)
  expect price(tariff, at(25, 0), at(30, 0)) == Quote { total: 900, evenings: 1 }
  expect price(tariff, at(49, 0), at(54, 0)) == Quote { total: 1250, hours: 5 }
  expect price(tariff, at(66, 0), at(78, 0)) == Quote { total: 600, evenings: 1 }
}

test "a free day's ticket is counted, but not if it isn't needed" {
  tariff = utc_city.on(0, :day, 0)
  expect price(tariff, at(9, 0), at(9, 10)) == Quote {}
  expect price(tariff, at(9, 0), at(24, 0)) == Quote { days: 1 }
  expect price(tariff, at(9, 0), at(24, 1)) == Quote { total: 250, hours: 1, days: 1 }
  expect price(tariff, at(23, 30), at(24, 30)) == Quote { total: 250, hours: 1 }
}

test "an hour ticket has the price of the day that it starts in, even before arrival" {
  tariff = utc_city.on(0, :hour, 100)
  expect price(tariff, at(24, 20), at(24, 59)) == Quote { total: 100, hours: 1 }
  expect price(tariff, at(24, 20), at(25, 0)) == Quote { total: 250, hours: 1 }
  expect price(tariff, at(23, 30), at(24, 59)) == Quote { total: 200, hours: 2 }
  expect price(tariff, at(24, 20), at(25, 59)) == Quote { total: 350, hours: 2 }
}

test "hour tickets from three days can cover one minute, if the clock jumps" {
  // Day 0 ends at minute 2280, and day 1 at 2300.
  changes: List<Change> = [Change { at: 2300, offset: 840 }]
  tariff = Tariff { hour: 250, offset: -840, changes }.on(0, :hour, 10).on(1, :hour, 100)
  expect price(tariff, 2310, 2339) == Quote { total: 10, hours: 1 }
  expect price(tariff, 2310, each(2340, 2359)) == Quote { total: 100, hours: 1 }
  expect price(tariff, 2310, 2360) == Quote { total: 250, hours: 1 }
}

test "an hour ticket can't start in a day that the clock skips" {
  changes: List<Change> = [Change { at: at(36, 0), offset: 720 }]
  tariff = Tariff { hour: 250, offset: -720, changes }.on(1, :hour, 1)
  expect price(tariff, at(36, 0), at(36, 30)) == Quote { total: 250, hours: 1 }
}

test "an hour ticket can start before the earliest stay that can be priced" {
  expect price(utc_city.on(0, :hour, 1), -clock.max_minute, -clock.max_minute + 30).total == 250
}

test "a stay has the free minutes of the day that it arrives in, be they more or fewer" {
  tariff = utc_city.on(1, :free, 120).on(3, :free, 0)
  expect price(tariff, at(24, 0), at(26, 0)) == Quote {}
  expect price(tariff, at(24, 0), at(26, 1)) == Quote { total: 600, evenings: 1 }
  expect price(tariff, at(23, 59), at(24, 10)) == Quote { total: 250, hours: 1 }
  expect price(tariff, at(47, 30), at(49, 30)) == Quote {}
  expect price(tariff, at(81, 0), at(81, 1)) == Quote { total: 250, hours: 1 }
}

test "a clock set back across midnight doesn't bring yesterday's free minutes back" {
  changes: List<Change> = [Change { at: at(24, 30), offset: -60 }]
  tariff = Tariff { hour: 100, offset: 0, changes }.on(1, :free, 120)
  expect price(tariff, at(24, 40), at(26, 40)) == Quote {}
}

test "a stay is let off if arriving the day before would have made it free (R18)" {
  tariff = utc_city.on(0, :free, 120)
  expect price(tariff, each(at(23, 59), at(24, 0), at(25, 0)), at(25, 59)) == Quote {}
  expect price(tariff, at(25, 0), at(26, 0)) == Quote { total: 250, hours: 1 }
  expect price(tariff, at(23, 58), at(25, 59)) == Quote { total: 600, evenings: 1 }
  expect price(utc_city.on(0, :free, 1440), at(47, 0), at(47, 59)) == Quote {}
  expect price(utc_city.on(0, :free, 1440), at(47, 0), at(48, 0)) == Quote { total: 250, hours: 1 }
}

test "a stay in a free day keeps its ticket, as arriving earlier wouldn't cost less" {
  expect price(utc_city.on(0, :free, 120).on(1, :day, 0), at(24, 10), at(25, 0))
    == Quote { days: 1 }
}

test "R18 looks back past a short day, but not to one that the clock skips" {
  // Day 0 ends at minute 2280, and day 1 at 2300.
  short = Tariff { hour: 250, offset: -840, changes: [Change { at: 2300, offset: 840 }] }
  expect price(short.on(0, :free, 60), 2310, 2339) == Quote {}
  expect price(short.on(0, :free, 60), 2310, 2340) == Quote { total: 250, hours: 1 }

  skipping = Tariff { hour: 250, offset: -720, changes: [Change { at: at(36, 0), offset: 720 }] }
  expect price(skipping.on(1, :free, 120), at(36, 0), at(36, 30)) == Quote { total: 250, hours: 1 }
}

test "R18 can look back from the earliest stay that can be priced" {
  expect price(utc_city.on(0, :free, 1), -clock.max_minute, -clock.max_minute + 30).total == 250
}

test "the price matches the plain model" (seed: u64) {
  on_lines = each(OnLines.all)
  for nearby in 0..10 {
    Case { tariff, arrival, departure } = random_case(seed +% u64(nearby), on_lines)
    expect price(tariff, arrival, departure) == model.price(tariff, arrival, departure)
  }
}

test "arriving earlier or leaving later never costs less (P2 and P4)" (seed: u64, extra: u8) {
  Case { tariff, arrival, departure } = random_case(seed, each(OnLines.all))
  total = price(tariff, arrival, departure).total
  expect price(tariff, arrival - extra, departure).total >= total
  expect price(tariff, arrival, departure + extra).total >= total
}

// The most awkward tariff that we know. Its clock drifts a minute at each change, and its tickets
// cost almost the same by the hour, so many plans stay alive.
fn drifting(change_count: Int) -> Tariff {
  changes = List.filled_by(change_count, n => Change { at: n * 1300, offset: n })
  evening = Evening { price: 1199, start: at(18, 7), end: at(6, 7) }
  Tariff { hour: 100, evening, day: 2401, offset: 0, changes }
}

test "a clock that drifts a minute a day keeps many plans alive, and still matches the model" {
  expect price(drifting(70), 0, 100_000) == model.price(drifting(70), 0, 100_000)
}

// test/large.sh times this stay, and expects the same answer.
test "the longest stay on the most awkward tariff matches the model" {
  set_time_limit(120s)
  expected = Quote { total: 878_396, hours: 8736, evenings: 4 }
  expect price(drifting(400), 0, 527_040) == expected
  expect model.price(drifting(400), 0, 527_040) == expected
}

test "the widest stay that can be priced doesn't overflow" {
  dear = Tariff { hour: 1_000_000, offset: 0 }
  expect price(dear, -clock.max_minute, clock.max_minute)
    == Quote { total: 36_650_387_593_000_000, hours: 36_650_387_593 }
}
