// What each ticket covers and costs, and which set of them wins (R4 to R9, R12 to R15), and
// which stays need none (R17 and R18).
//
// Only claims use these definitions. They follow the words of SPEC.md, and share no code or
// constant with the search that they judge.
part proofs/tickets

import ./calendar { Calendar, Form, Slot, Term }
import ./clock
import ./tariff { Tariff }

// An hour ticket has its first minute, and the others have a day number.
pub spec type Ticket = hour(Int) | evening(Int) | day(Int)

// Any number of tickets. A claim about every plain List would only cover those that fit in memory.
pub spec data Purchase { tickets: List<Ticket> }

// What some tickets cost, and how many there are of each kind.
pub spec data Tally { total: Int = 0, hours: Int = 0, evenings: Int = 0, days: Int = 0 }

pub spec fn high(tariff: Tariff, minute: Int) -> Int {
  clock.high(tariff.offset, tariff.changes, minute)
}

pub spec fn day_of(tariff: Tariff, minute: Int) -> Int { high(tariff, minute).floor_div(1440) }

// No `on` line sets this term.
pub spec fn is_plain(calendar: Calendar, term: Term) -> Bool {
  calendar.by_term[Int(term)].is_empty()
}

// No `on` line sets a price.
pub spec fn has_plain_prices(tariff: Tariff) -> Bool {
  is_plain(tariff.calendar, :hour)
    and is_plain(tariff.calendar, :evening)
    and is_plain(tariff.calendar, :day)
}

// What an `on` line sets, if one does. No line names a day that's too far off for an Int.
pub spec fn in_calendar(calendar: Calendar, term: Term, form: Form, number: Int) -> Int?? {
  if not (Int.min_value() <= number <= Int.max_value()) { return none }
  calendar.by_term[Int(term)].get(Slot { form, number })
}

// A date outranks a span, which outranks weekdays, which outrank the plain line.
pub spec fn amount_on(calendar: Calendar, term: Term, day: Int, plain: Int?) -> Int? {
  opaque

  claim if is_plain(calendar, term) { result == plain }
  claim result == plain or match term {
    :hour => result is some(price) and price > 0
    :evening => if result is some(price) { price > 0 }
    :day => if result is some(price) { price >= 0 }
    :free => result is some(minutes) and 0 <= minutes <= 1440
  }

  weekday = (day + 3).floor_mod(7)  // Day 0 is a Thursday, which is 3 days after a Monday.
  if in_calendar(calendar, term, :date, day) is some(amount) { return amount }
  if in_calendar(calendar, term, :span, day) is some(amount) { return amount }
  if in_calendar(calendar, term, :weekdays, weekday) is some(amount) { return amount }
  plain
}

// Is none for a ticket that isn't sold.
pub spec fn price_of(tariff: Tariff, ticket: Ticket) -> Int? {
  match ticket {
    :hour(first) => amount_on(tariff.calendar, :hour, day_of(tariff, first), tariff.hour)
    :evening(day) => amount_on(tariff.calendar, :evening, day, (try tariff.evening).price)
    :day(day) => amount_on(tariff.calendar, :day, day, tariff.day)
  }
}

// A ticket that isn't sold covers nothing.
pub spec fn covers(tariff: Tariff, ticket: Ticket, minute: Int) -> Bool {
  if price_of(tariff, ticket) is none { return false }
  match ticket {
    :hour(first) => first <= minute < first + 60
    :day(day) => day_of(tariff, minute) == day
    :evening(day) => {
      evening = tariff.evening else return false
      length = evening.end - evening.start + if evening.end > evening.start { 0 } else { 1440 }
      opens = 1440 * day + evening.start
      opens <= high(tariff, minute) < opens + length
    }
  }
}

pub spec fn is_in_free_day(tariff: Tariff, minute: Int) -> Bool {
  price_of(tariff, :day(day_of(tariff, minute))) == 0
}

pub spec fn is_all_in_free_days(tariff: Tariff, arrival: Int, departure: Int) -> Bool {
  every minute in arrival..departure { is_in_free_day(tariff, minute) }
}

// R17: a stay has the free minutes of the day that it arrives in.
pub spec fn is_within_free_minutes(tariff: Tariff, arrival: Int, departure: Int) -> Bool {
  amount_on(tariff.calendar, :free, day_of(tariff, arrival), tariff.free) is some(minutes)
    and departure - arrival <= minutes
}

pub spec fn is_free_if_earlier(tariff: Tariff, arrival: Int, departure: Int) -> Bool {
  any earlier: Int {
    earlier < arrival and is_within_free_minutes(tariff, earlier, departure)
  }
}

// R8 and R18. A stay that's all in free days costs nothing anyway, so R18 leaves it its tickets.
pub spec fn needs_no_ticket(tariff: Tariff, arrival: Int, departure: Int) -> Bool {
  is_within_free_minutes(tariff, arrival, departure)
    or (is_free_if_earlier(tariff, arrival, departure)
      and not is_all_in_free_days(tariff, arrival, departure))
}

// The tickets are all on sale, and together cover each minute from `arrival` to `departure - 1`.
pub spec fn covers_stay(tariff: Tariff, tickets: [Ticket], arrival: Int, departure: Int) -> Bool {
  (every ticket in tickets { price_of(tariff, ticket) is not none })
    and every minute in arrival..departure {
      any ticket in tickets { covers(tariff, ticket, minute) }
    }
}

pub spec fn tally(tariff: Tariff, tickets: [Ticket]) -> Tally {
  Tally {
    total: tickets.sum(ticket => price_of(tariff, ticket) else 0),
    hours: tickets.count(ticket => ticket is :hour(_)),
    evenings: tickets.count(ticket => ticket is :evening(_)),
    days: tickets.count(ticket => ticket is :day(_)),
  }
}

// The least total wins, then the fewest tickets, the most day tickets and the most evening ones.
pub spec fn Tally.is_no_worse_than(self, other: Tally) -> Bool {
  count = @hours + @evenings + @days
  other_count = other.hours + other.evenings + other.days
  if @total != other.total { return @total < other.total }
  if count != other_count { return count < other_count }
  if @days != other.days { return @days > other.days }
  @evenings >= other.evenings
}
