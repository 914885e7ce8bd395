// What each ticket covers and costs, and which set of them wins (R4 to R9, R12 to R15), and
// which stays need none (R17 and R18).
//
// Only claims use these definitions. They follow the words of SPEC.md, and share no code or
// constant with the search that they judge.
part proofs/tickets

import ./calendar { Calendar, Form, Kind, Slot }
import ./clock
import ./free_calendar { FreeCalendar, FreeSlot }
import ./tariff { Tariff }

// An hour ticket has its first minute, and the others have a day number.
pub spec type Ticket = hour(Int) | evening(Int) | day(Int)

// Any number of tickets. A claim about every plain List would only cover those that fit in memory.
pub spec data Purchase { tickets: List<Ticket> }

// What some tickets cost, and how many there are of each kind.
pub spec data Tally { total: Int = 0, hours: Int = 0, evenings: Int = 0, days: Int = 0 }

pub spec fn high(tariff: Tariff, minute: Int) -> Int {
  clock.high(tariff.offset, tariff.changes, minute)
}

pub spec fn day_of(tariff: Tariff, minute: Int) -> Int { high(tariff, minute).floor_div(1440) }

// The price that an `on` line sets, if one does. No line names a day that's too far off for an Int.
pub spec fn on_price(calendar: Calendar, kind: Kind, form: Form, number: Int) -> Int?? {
  if not (Int.min_value() <= number <= Int.max_value()) { return none }
  calendar.prices.get(Slot { kind, form, number })
}

// A date outranks a span, which outranks weekdays, which outrank the plain line.
pub spec fn price_on(calendar: Calendar, kind: Kind, day: Int, plain: Int?) -> Int? {
  opaque

  claim if calendar.prices.is_empty() { result == plain }
  claim result == plain
    or if result is some(price) {
      price > 0 or (price == 0 and kind is :day)
    } else {
      kind is not :hour
    }

  weekday = (day + 3).floor_mod(7)  // Day 0 is a Thursday, which is 3 days after a Monday.
  if on_price(calendar, kind, :date, day) is some(price) { return price }
  if on_price(calendar, kind, :span, day) is some(price) { return price }
  if on_price(calendar, kind, :weekdays, weekday) is some(price) { return price }
  plain
}

// Is none for a ticket that isn't sold.
pub spec fn price_of(tariff: Tariff, ticket: Ticket) -> Int? {
  match ticket {
    :hour(first) => price_on(tariff.calendar, :hour, day_of(tariff, first), tariff.hour)
    :evening(day) => price_on(tariff.calendar, :evening, day, (try tariff.evening).price)
    :day(day) => price_on(tariff.calendar, :day, day, tariff.day)
  }
}

// A ticket that isn't sold covers nothing.
pub spec fn covers(tariff: Tariff, ticket: Ticket, minute: Int) -> Bool {
  if price_of(tariff, ticket) is none { return false }
  match ticket {
    :hour(first) => first <= minute < first + 60
    :day(day) => day_of(tariff, minute) == day
    :evening(day) => {
      evening = tariff.evening else return false
      length = evening.end - evening.start + if evening.end > evening.start { 0 } else { 1440 }
      opens = 1440 * day + evening.start
      opens <= high(tariff, minute) < opens + length
    }
  }
}

pub spec fn is_in_free_day(tariff: Tariff, minute: Int) -> Bool {
  price_of(tariff, :day(day_of(tariff, minute))) == 0
}

pub spec fn is_all_in_free_days(tariff: Tariff, arrival: Int, departure: Int) -> Bool {
  every minute in arrival..departure { is_in_free_day(tariff, minute) }
}

// The free minutes that an `on` line sets, if one does.
pub spec fn on_free(calendar: FreeCalendar, form: Form, number: Int) -> Int? {
  if not (Int.min_value() <= number <= Int.max_value()) { return none }
  calendar.minutes.get(FreeSlot { form, number })
}

// The lines are ranked as they are for prices.
pub spec fn free_minutes_on(calendar: FreeCalendar, day: Int, plain: Int) -> Int {
  opaque

  claim if calendar.minutes.is_empty() { result == plain }
  claim result == plain or 0 <= result <= 1440

  if on_free(calendar, :date, day) is some(minutes) { return minutes }
  if on_free(calendar, :span, day) is some(minutes) { return minutes }
  if on_free(calendar, :weekdays, (day + 3).floor_mod(7)) is some(minutes) { return minutes }
  plain
}

// R17: a stay has the free minutes of the day that it arrives in.
pub spec fn is_within_free_minutes(tariff: Tariff, arrival: Int, departure: Int) -> Bool {
  departure - arrival <= free_minutes_on(tariff.free_calendar, day_of(tariff, arrival), tariff.free)
}

pub spec fn is_free_if_earlier(tariff: Tariff, arrival: Int, departure: Int) -> Bool {
  any earlier: Int {
    earlier < arrival and is_within_free_minutes(tariff, earlier, departure)
  }
}

// R8 and R18. A stay that's all in free days costs nothing anyway, so R18 leaves it its tickets.
pub spec fn needs_no_ticket(tariff: Tariff, arrival: Int, departure: Int) -> Bool {
  is_within_free_minutes(tariff, arrival, departure)
    or (is_free_if_earlier(tariff, arrival, departure)
      and not is_all_in_free_days(tariff, arrival, departure))
}

// The tickets are all on sale, and together cover each minute from `arrival` to `departure - 1`.
pub spec fn covers_stay(tariff: Tariff, tickets: [Ticket], arrival: Int, departure: Int) -> Bool {
  (every ticket in tickets { price_of(tariff, ticket) is not none })
    and every minute in arrival..departure {
      any ticket in tickets { covers(tariff, ticket, minute) }
    }
}

pub spec fn tally(tariff: Tariff, tickets: [Ticket]) -> Tally {
  Tally {
    total: tickets.sum(ticket => price_of(tariff, ticket) else 0),
    hours: tickets.count(ticket => ticket is :hour(_)),
    evenings: tickets.count(ticket => ticket is :evening(_)),
    days: tickets.count(ticket => ticket is :day(_)),
  }
}

// The least total wins, then the fewest tickets, the most day tickets and the most evening ones.
pub spec fn Tally.is_no_worse_than(self, other: Tally) -> Bool {
  count = @hours + @evenings + @days
  other_count = other.hours + other.evenings + other.days
  if @total != other.total { return @total < other.total }
  if count != other_count { return count < other_count }
  if @days != other.days { return @days > other.days }
  @evenings >= other.evenings
}
