// A slow, plain version of the rules, which works a minute at a time. It's written from SPEC.md,
// and calls none of the program's functions.
import ./calendar { Form, Slot, Term }
import ./pricing { Quote }
import ./tariff { Tariff }

fn reading(tariff: Tariff, minute: Int) -> Int {
  var offset: Int = tariff.offset
  for change in tariff.changes {
    if change.at <= minute { offset = change.offset }
  }

  minute + offset
}

// Returns H(m) for each m in `start..end`. Offsets differ by less than two days.
pub fn high_readings(tariff: Tariff, start: Int, end: Int) -> List<Int> {
  var highs = List<Int>(), high = Int.min_value()
  for minute in start - 2880..end {
    high = max(high, reading(tariff, minute))
    if minute >= start { highs.push(high) }
  }

  highs
}

// Each line that applies overrules those of lower rank.
fn amount_on(tariff: Tariff, term: Term, day: Int) -> Int? {
  var found: Int? = match term {
    :hour => tariff.hour
    :evening => tariff.evening?.price
    :day => tariff.day
    :free => tariff.free
  }

  for (form, number) in names_of(day) {
    if tariff.calendar.by_term[Int(term)].get(Slot { form, number }) is some(set) { found = set }
  }

  found
}

// From the lowest rank to the highest. 1970-01-01 was a Thursday.
fn names_of(day: Int) -> List<(Form, Int)> {
  weekday = [3, 4, 5, 6, 0, 1, 2][day.floor_mod(7)]
  [(Form.weekdays, weekday), (Form.span, day), (Form.date, day)]
}

// `is_free[n]` is whether a stay that arrived n minutes earlier would be within its free minutes.
pub fn price(tariff: Tariff, arrival: Int, departure: Int) -> Quote {
  var is_free = List<Bool>()
  for early, high in high_readings(tariff, arrival - 1440, arrival + 1).reversed() {
    minutes = amount_on(tariff, :free, day_of(high)) else panic("every day has its free minutes")
    is_free.push(departure - (arrival - early) <= minutes)
  }

  if is_free[0] { return Quote {} }
  quote = best_cover(tariff, arrival, departure)
  if quote.total > 0 and is_free.has(true) { Quote {} } else { quote }
}

// `best[n]` covers the first n minutes. Some ticket covers the last of them, and the other tickets
// cover all that comes before that one starts.
fn best_cover(tariff: Tariff, arrival: Int, departure: Int) -> Quote {
  highs = high_readings(tariff, arrival, departure)
  hour_prices = high_readings(tariff, arrival - 59, departure)
    .map(high => amount_on(tariff, :hour, day_of(high)) else panic("an hour is always sold"))
  var best: List<Quote> = [Quote {}], day_start = 0, evening_start = 0
  for at, high in highs {
    if at > 0 and day_of(high) != day_of(highs[at - 1]) { day_start = at }
    if at > 0 and evening_of(tariff, high) != evening_of(tariff, highs[at - 1]) {
      evening_start = at
    }

    var choice = with_hour(best[at], hour_prices[at + 59])
    for first in at - 59..at {
      choice = better(choice, with_hour(best[max(first, 0)], hour_prices[first + 59]))
    }

    if amount_on(tariff, :day, day_of(high)) is some(day) {
      rest = best[day_start]
      choice = better(choice, Quote { ..rest, total: rest.total + day, days: rest.days + 1 })
    }

    if evening_of(tariff, high) is some(day) and amount_on(tariff, :evening, day) is some(evening) {
      rest = best[evening_start]
      total = rest.total + evening
      choice = better(choice, Quote { ..rest, total, evenings: rest.evenings + 1 })
    }

    best.push(choice)
  }

  best[highs.size]
}

fn with_hour(rest: Quote, hour: Int) -> Quote {
  Quote { ..rest, total: rest.total + hour, hours: rest.hours + 1 }
}

fn day_of(high: Int) -> Int { high.floor_div(1440) }

fn evening_of(tariff: Tariff, high: Int) -> Int? {
  evening = try tariff.evening
  length = evening.end - evening.start + if evening.end > evening.start { 0 } else { 1440 }
  for day in day_of(high) - 1..=day_of(high) {
    if 1440 * day + evening.start <= high < 1440 * day + evening.start + length { return day }
  }

  none
}

fn better(a: Quote, b: Quote) -> Quote {
  if a.total != b.total {
    return if a.total < b.total { a } else { b }
  }

  extra_tickets = a.hours + a.evenings + a.days - b.hours - b.evenings - b.days
  if extra_tickets != 0 {
    return if extra_tickets < 0 { a } else { b }
  }

  if a.days != b.days {
    return if a.days > b.days { a } else { b }
  }

  if a.evenings > b.evenings { a } else { b }
}
