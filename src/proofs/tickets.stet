// Defines `best`, the tally of the best tickets for a stay, by choosing a ticket for its first
// minute. The lemmas show that some tickets have that tally, and that none have a better one.
part of tickets

pub spec fn Tally.plus(self, other: Tally) -> Tally {
  Tally {
    total: @total + other.total,
    hours: @hours + other.hours,
    evenings: @evenings + other.evenings,
    days: @days + other.days,
  }
}

pub spec fn tally_of_one(tariff: Tariff, ticket: Ticket) -> Tally {
  total = price_of(tariff, ticket) else 0
  match ticket {
    :hour(_) => Tally { total, hours: 1 }
    :evening(_) => Tally { total, evenings: 1 }
    :day(_) => Tally { total, days: 1 }
  }
}

// The only day ticket, and the only evening ticket, that could cover this minute.
pub spec fn day_at(tariff: Tariff, minute: Int) -> Ticket { :day(day_of(tariff, minute)) }

pub spec fn evening_at(tariff: Tariff, minute: Int) -> Ticket {
  :evening((high(tariff, minute) - (tariff.evening?.start else 0)).floor_div(1440))
}

// The first minute after `start` that the ticket doesn't cover, or `end` if that comes first.
pub spec fn expiry(tariff: Tariff, ticket: Ticket, start: Int, end: Int) -> Int {
  require start < end
  decreases end - start
  claim start < result <= end
  claim every minute in start + 1..result { covers(tariff, ticket, minute) }
  claim result == end or not covers(tariff, ticket, result)

  if start + 1 == end or not covers(tariff, ticket, start + 1) { return start + 1 }
  expiry(tariff, ticket, start + 1, end)
}

pub spec fn best(tariff: Tariff, start: Int, end: Int) -> Tally {
  opaque

  decreases (max(end - start, 0), 3, 0)

  if start >= end { return Tally {} }
  best_with(tariff, best_first(tariff, start, end), start, end)
}

// The best tally for a stay whose first minute is covered by this ticket.
pub spec fn best_with(tariff: Tariff, ticket: Ticket, start: Int, end: Int) -> Tally {
  require start < end
  decreases (end - start, 0, 0)

  tally_of_one(tariff, ticket).plus(best(tariff, expiry(tariff, ticket, start, end), end))
}

// The best hour ticket for the minute `start`, of those that begin at `first` or later.
pub spec fn best_hour(tariff: Tariff, first: Int, start: Int, end: Int) -> Ticket {
  opaque

  require first <= start < end
  decreases (end - start, 1, start - first)
  claim result is :hour(minute) and first <= minute <= start

  if first == start { return :hour(first) }
  later = best_hour(tariff, first + 1, start, end)
  by_later = best_with(tariff, later, start, end)
  if by_later.is_no_worse_than(best_with(tariff, :hour(first), start, end)) { return later }
  :hour(first)
}

pub spec fn best_first(tariff: Tariff, start: Int, end: Int) -> Ticket {
  opaque

  require start < end
  decreases (end - start, 2, 0)
  claim covers(tariff, result, start)

  hour = best_hour(tariff, start - 59, start, end)
  evening = evening_at(tariff, start)
  day = day_at(tariff, start)
  by_hour = best_with(tariff, hour, start, end)
  by_evening = best_with(tariff, evening, start, end)
  by_day = best_with(tariff, day, start, end)

  evening_wins = covers(tariff, evening, start) and by_evening.is_no_worse_than(by_hour)
  so_far = if evening_wins { by_evening } else { by_hour }
  if covers(tariff, day, start) and by_day.is_no_worse_than(so_far) { return day }
  if evening_wins { evening } else { hour }
}

proof fn no_hour_is_better(tariff: Tariff, first: Int, other: Int, start: Int, end: Int) {
  require first <= other <= start < end
  decreases other - first
  claim best_with(tariff, best_hour(tariff, first, start, end), start, end)
    .is_no_worse_than(best_with(tariff, :hour(other), start, end))

  if first < other { no_hour_is_better(tariff, first + 1, other, start, end) }
}

pub proof fn no_choice_is_better(tariff: Tariff, ticket: Ticket, start: Int, end: Int) {
  require start < end and covers(tariff, ticket, start)
  claim best(tariff, start, end).is_no_worse_than(best_with(tariff, ticket, start, end))

  if ticket is :hour(first) { no_hour_is_better(tariff, start - 59, first, start, end) }
}

pub spec fn best_tickets(tariff: Tariff, start: Int, end: Int) -> [Ticket] {
  decreases max(end - start, 0)

  if start >= end { return [] }
  first = best_first(tariff, start, end)
  best_tickets(tariff, expiry(tariff, first, start, end), end) + [first]
}

pub proof fn best_can_be_bought(tariff: Tariff, start: Int, end: Int) {
  decreases max(end - start, 0)
  claim covers_stay(tariff, best_tickets(tariff, start, end), start, end)
  claim tally(tariff, best_tickets(tariff, start, end)) == best(tariff, start, end)

  if start >= end { return }

  first = best_first(tariff, start, end)
  next = expiry(tariff, first, start, end)
  best_can_be_bought(tariff, next, end)
  one_more_ticket(tariff, best_tickets(tariff, next, end), first, start, next, end)
}

proof fn one_more_ticket(
  tariff: Tariff,
  rest: [Ticket],
  first: Ticket,
  start: Int,
  next: Int,
  end: Int,
) {
  require covers_stay(tariff, rest, next, end) and price_of(tariff, first) is not none
  require every minute in start..next { covers(tariff, first, minute) }
  claim covers_stay(tariff, rest + [first], start, end)
  claim tally(tariff, rest + [first]) == tally_of_one(tariff, first).plus(tally(tariff, rest))
}

// A ticket has no gaps, because the high reading never falls.
proof fn covers_between(tariff: Tariff, ticket: Ticket, first: Int, middle: Int, last: Int) {
  require first <= middle <= last and covers(tariff, ticket, first) and covers(tariff, ticket, last)
  claim covers(tariff, ticket, middle)

  clock.high_never_falls(tariff.offset, tariff.changes, first, middle)
  clock.high_never_falls(tariff.offset, tariff.changes, middle, last)
}

// Some ticket covers the first minute, and once it has expired the others have to cover the rest.
pub proof fn nothing_beats_best(tariff: Tariff, tickets: [Ticket], start: Int, end: Int) {
  require covers_stay(tariff, tickets, start, end)
  decreases tickets.size
  claim best(tariff, start, end).is_no_worse_than(tally(tariff, tickets))

  if start >= end { return }

  if tickets.find_where(ticket => covers(tariff, ticket, start)) is some(at) {
    next = expiry(tariff, tickets[at], start, end)
    prove every minute in next..end { not covers(tariff, tickets[at], minute) } by {
      if covers(tariff, tickets[at], minute) {
        covers_between(tariff, tickets[at], start, next, minute)
      }
    }

    nothing_beats_best(tariff, tickets.without(at), next, end)
    no_choice_is_better(tariff, tickets[at], start, end)
  }
}

pub proof fn total_adds_up(tariff: Tariff, tickets: [Ticket]) {
  require has_plain_prices(tariff)
  require every ticket in tickets { price_of(tariff, ticket) is not none }
  decreases tickets.size

  spec sum = tally(tariff, tickets)
  claim sum.total
    == sum.hours * tariff.hour
      + sum.evenings * (tariff.evening?.price else 0)
      + sum.days * (tariff.day else 0)

  if tickets.size > 0 { total_adds_up(tariff, tickets[..tickets.size - 1]) }
}

// Only a free day's ticket costs nothing.
pub proof fn only_free_days_cost_nothing(tariff: Tariff, start: Int, end: Int) {
  decreases max(end - start, 0)
  claim best(tariff, start, end).total >= 0
  claim (best(tariff, start, end).total == 0)
    == every minute in start..end { is_in_free_day(tariff, minute) }

  if start >= end { return }

  first = best_first(tariff, start, end)
  only_free_days_cost_nothing(tariff, expiry(tariff, first, start, end), end)
  if is_in_free_day(tariff, start) {
    day = day_at(tariff, start)
    only_free_days_cost_nothing(tariff, expiry(tariff, day, start, end), end)

    // The best tickets cost no more than those that begin with the free one.
    no_choice_is_better(tariff, day, start, end)
  }
}

// Tickets for a stay also cover any part of it.
pub proof fn part_costs_no_more(
  tariff: Tariff,
  start: Int,
  end: Int,
  part_start: Int,
  part_end: Int,
) {
  require start <= part_start and part_end <= end
  claim best(tariff, part_start, part_end).is_no_worse_than(best(tariff, start, end))

  best_can_be_bought(tariff, start, end)
  nothing_beats_best(tariff, best_tickets(tariff, start, end), part_start, part_end)
}
