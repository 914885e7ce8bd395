// Prices a stay: finds the cheapest tickets that cover it, unless free minutes let it off.
//
// The stay is cut into stretches, in each of which the same tickets are worth buying at the same
// prices, so a day has three or four. The search crosses one stretch at a time, and keeps the few
// plans that could still turn out best: a dearer plan survives only if it lasts longer.
part proofs/pricing, proofs/pruning

import ./clock {
  Minute, EarlyMinute, day_of_reading, first_minute_reading, high_reading, midnight_after,
  minutes_per_day, minutes_per_hour,
}
import ./tariff { Price, Tariff, max_free_minutes, max_price }
import ./tickets { Purchase, Tally, Ticket, covers_stay, high, tally }

// No plan has more than a ticket for each minute of its stay.
type Count = Int where 0 <= it <= 2 * clock.max_minute
type Total = Int where 0 <= it <= 2 * clock.max_minute * max_price

// A price, and how many tickets of each kind it's for.
pub data Quote { total: Total = 0, hours: Count = 0, evenings: Count = 0, days: Count = 0 }

pub spec fn Quote.tally(self) -> Tally {
  Tally { total: @total, hours: @hours, evenings: @evenings, days: @days }
}

// Tickets that cover the stay from its arrival up to, but not including, the minute `until`.
data Plan { quote: Quote, until: Int } where until >= -clock.max_minute

// The minutes from `start` to `end - 1`, and the offers: single tickets that cover them all.
data Stretch {
  start: Minute,
  end: Minute,
  hour_price: Price,  // For a ticket that starts in the stretch.
  day: Plan? = none,
  evening: Plan? = none,
  early_hours: List<Plan> = [],  // These start on an earlier day, and are cheaper.
}

// Prices the minutes from `arrival` to `departure - 1`. Its claims are its whole contract, and the
// four lemmas after it say what follows from them. It's inline so that a stay within its free
// minutes doesn't pay for a call.
pub inline fn price(tariff: Tariff, arrival: Minute, departure: Minute) -> Quote {
  require arrival <= departure
  spec is_free = tickets.needs_no_ticket(tariff, arrival, departure)

  // R8, R9 and R18: a stay gets no tickets if free minutes let it off, and otherwise the best ones.
  claim if is_free {
    result == Quote {}
  } else {
    result.tally() == tickets.best(tariff, arrival, departure)
  }

  // P1: the quote is for tickets that cover the stay, and its total is what they cost.
  claim is_free or any bought: Purchase {
    covers_stay(tariff, bought.tickets, arrival, departure)
      and tally(tariff, bought.tickets) == result.tally()
  }

  // P1 and R9: no tickets that cover the stay cost less, or win a tie.
  claim every rival: Purchase {
    if not is_free and covers_stay(tariff, rival.tickets, arrival, departure) {
      result.tally().is_no_worse_than(tally(tariff, rival.tickets))
    }
  } by {
    tickets.nothing_beats_best(tariff, rival.tickets, arrival, departure)
  }

  // P2: a stay costs nothing just when it needs no ticket, or is all in free days.
  claim (result.total == 0) == (is_free or tickets.is_all_in_free_days(tariff, arrival, departure))
  claim never panics
  claim terminates

  proof {
    best = Purchase { tickets: tickets.best_tickets(tariff, arrival, departure) }
    tickets.best_can_be_bought(tariff, arrival, departure)
    tickets.only_free_days_cost_nothing(tariff, arrival, departure)
  }

  if is_within_free_minutes(tariff, arrival, departure) { return Quote {} }
  quote = search(tariff, arrival, departure)

  // R18 needs the search's answer, since it only lets off a stay that would cost something. One
  // that's all in free days keeps its tickets (R15).
  if quote.total > 0 and is_free_if_earlier(tariff, arrival, departure) { Quote {} } else { quote }
}

// P2 and P4: leaving later or arriving earlier never costs less.
pub proof fn longer_never_costs_less(
  tariff: Tariff,
  earlier: Minute,
  arrival: Minute,
  departure: Minute,
  later: Minute,
) {
  require earlier <= arrival <= departure <= later
  claim price(tariff, arrival, departure).total <= price(tariff, earlier, later).total

  // The tickets for the longer stay would cover the shorter one too.
  tickets.part_costs_no_more(tariff, earlier, later, arrival, departure)
}

// With no `on` line for a price, the total is the counts times the plain lines' prices.
pub proof fn plain_prices_add_up(tariff: Tariff, arrival: Minute, departure: Minute) {
  require arrival <= departure and tickets.has_plain_prices(tariff)

  spec quote = price(tariff, arrival, departure)
  claim quote.total
    == quote.hours * tariff.hour
      + quote.evenings * (tariff.evening?.price else 0)
      + quote.days * (tariff.day else 0)

  tickets.best_can_be_bought(tariff, arrival, departure)
  tickets.total_adds_up(tariff, tickets.best_tickets(tariff, arrival, departure))
}

// With no `on` line for `free`, only the plain line's minutes let a stay off.
pub proof fn plain_free_minutes_decide(tariff: Tariff, arrival: Minute, departure: Minute) {
  require arrival <= departure and tickets.is_plain(tariff.calendar, :free)
  claim price(tariff, arrival, departure).tally()
    == if departure - arrival <= tariff.free {
      Tally {}
    } else {
      tickets.best(tariff, arrival, departure)
    }
}

// However the days' free minutes follow one another, nobody is let off for more than a day.
pub proof fn over_a_day_is_never_let_off(tariff: Tariff, arrival: Minute, departure: Minute) {
  require departure - arrival > 1440
  claim price(tariff, arrival, departure).tally() == tickets.best(tariff, arrival, departure)
}

// A stay has the free minutes of the day that it arrives in (R8 and R17).
inline fn is_within_free_minutes(tariff: Tariff, arrival: Minute, departure: Minute) -> Bool {
  claim result == tickets.is_within_free_minutes(tariff, arrival, departure)

  // Working out the day takes time, and is only needed if the free minutes vary.
  if not tariff.calendar.varies(:free) { return departure - arrival <= tariff.free }
  departure - arrival <= tariff.calendar.free_minutes(day_of(tariff, arrival), tariff.free)
}

// Returns whether an earlier arrival would be within its free minutes at this departure (R18). Of
// each day's minutes, only the last needs trying.
fn is_free_if_earlier(tariff: Tariff, arrival: Minute, departure: Minute) -> Bool {
  proved require not tickets.is_within_free_minutes(tariff, arrival, departure)
  claim result == tickets.is_free_if_earlier(tariff, arrival, departure)
  claim terminates

  // This stay is too long for its own free minutes, so a longer one would need a day with more.
  if not tariff.calendar.varies(:free) { return false }

  var since: EarlyMinute = departure - max_free_minutes
  while since < arrival {
    // No arrival before `since` is free, as it's over a day ago or its day's last minute wasn't.
    invariant every earlier: Int {
      if earlier < since {
        not tickets.is_within_free_minutes(tariff, earlier, departure)
      }
    }

    decreases arrival - since

    day = day_of(tariff, since)
    since = minute_reaching(tariff, midnight_after(day), since, arrival)
    if departure - (since - 1) <= tariff.calendar.free_minutes(day, tariff.free) { return true }
  }

  false
}

// Returns the best tickets that cover the whole stay, whatever its free minutes (R9).
fn search(tariff: Tariff, arrival: Minute, departure: Minute) -> Quote {
  proved require arrival <= departure
  claim result.tally() == tickets.best(tariff, arrival, departure)
  claim terminates

  spec goal = Goal { departure, best: tickets.best(tariff, arrival, departure) }
  var plans: List<Plan> = [Plan { quote: Quote {}, until: arrival }], now: Minute = arrival
  while now < departure {
    // This is why the answer is right: some plan can still be finished as the best tickets.
    invariant lead_to(tariff, plans, now, goal)

    // README.md promises this limit.
    invariant plans.size <= 62

    // This is why there are few plans.
    invariant every plan in plans { ends_in_reach(tariff, plan, now, departure) }

    // This is why no sum overflows.
    invariant every plan in plans { is_small(plan.quote, now) }
    decreases departure - now

    stretch = stretch_from(tariff, now, departure)
    plans = cross(tariff, plans, stretch, proof_only(goal))
    now = stretch.end
  }

  prove every plan in plans { outcome(tariff, plan, departure) == plan.quote.tally() }
  best_quote(plans)
}

// Returns the stretch that begins at `now`. Nothing in it goes past `departure`.
fn stretch_from(tariff: Tariff, now: Minute, departure: Minute) -> Stretch {
  proved require now < departure
  claim result.start == now and is_stretch(tariff, result, departure)
  claim terminates

  reading = high_reading(tariff.offset, tariff.changes, now)
  today = day_of_reading(reading)
  hour_price = tariff.calendar.hour_price(today, tariff.hour)
  var stretch = Stretch { start: now, end: departure, hour_price }

  // Midnight only matters if a day ticket may end then, or the hour ticket's price may change.
  if tariff.day is not none or tariff.calendar.varies(:day) or tariff.calendar.varies(:hour) {
    stretch.end = minute_reaching(tariff, midnight_after(today), now, departure)
  }

  if tariff.calendar.amount(:day, today, tariff.day) is some(total) {
    stretch.day = Plan { quote: Quote { total, days: 1 }, until: stretch.end }
  }

  if tariff.evening is some(evening) {
    // After midnight, this may still be yesterday's evening (R13).
    day = day_of_reading(reading - evening.start)
    last_start = day * minutes_per_day + evening.start
    if reading < last_start + evening.length()
        and tariff.calendar.amount(:evening, day, evening.price) is some(total) {
      until = minute_reaching(tariff, last_start + evening.length(), now, departure)
      stretch.evening = Plan { quote: Quote { total, evenings: 1 }, until }
      stretch.end = min(stretch.end, until)
    } else {
      stretch.end = minute_reaching(tariff, last_start + minutes_per_day, now, stretch.end)
    }
  }

  if tariff.calendar.varies(:hour) {
    stretch.early_hours = early_hours(tariff, now, today, hour_price)
    if stretch.early_hours.first() is some(soonest) {
      stretch.end = min(stretch.end, soonest.until)
    }
  }

  stretch
}

// Returns the hour tickets that start in the last minute of an earlier day, still cover `now` and
// cost less than today's, in order (R14). If the clock jumps, there can be more than one.
fn early_hours(tariff: Tariff, now: Minute, today: Int, todays_price: Price) -> List<Plan> {
  proved require today == tickets.day_of(tariff, now)
  proved require tickets.price_of(tariff, :hour(now)) == todays_price
  claim are_early_hours(tariff, result, now, todays_price)
  claim every offer in result { result[0].until <= offer.until }
  claim terminates

  var offers = List<Plan>(), since: EarlyMinute = now - minutes_per_hour + 1
  loop {
    invariant now - 60 < since <= now
    invariant every offer in offers { offers[0].until <= offer.until < since + 60 }
    invariant every first in now - 59..since { is_matched(tariff, offers, todays_price, first) }
    decreases now - since

    prove every minute in since..=now {
      high(tariff, since) <= high(tariff, minute) <= high(tariff, now)
    } by {
      clock.high_never_falls(tariff.offset, tariff.changes, since, minute)
      clock.high_never_falls(tariff.offset, tariff.changes, minute, now)
    }

    day = day_of(tariff, since)
    if day == today { return offers }

    since = minute_reaching(tariff, midnight_after(day), since, now)
    total = tariff.calendar.hour_price(day, tariff.hour)
    if total < todays_price {
      offers.push(Plan { quote: Quote { total, hours: 1 }, until: since - 1 + minutes_per_hour })
    }
  }
}

// Returns the day that a minute is in, by the site's clock.
inline fn day_of(tariff: Tariff, minute: EarlyMinute) -> Int {
  day_of_reading(high_reading(tariff.offset, tariff.changes, minute))
}

// Returns the minute after `now` at which the high reading reaches `target`, or `limit` if that
// comes first.
fn minute_reaching(tariff: Tariff, target: Int, now: EarlyMinute, limit: Minute) -> EarlyMinute {
  proved require now < limit and high(tariff, now) < target <= high(tariff, now) + minutes_per_day
  claim now < result <= limit and (result == limit or high(tariff, result) >= target)
  claim every minute in now..result { high(tariff, now) <= high(tariff, minute) < target }
  claim terminates

  min(first_minute_reading(tariff.offset, tariff.changes, now, target), limit)
}

// Takes plans that last to the start of the stretch, and returns plans that last to its end.
fn cross(tariff: Tariff, plans: [Plan], stretch: Stretch, goal: ProofOnly<Goal>) -> List<Plan> {
  proved require is_stretch(tariff, stretch, goal.departure)
  proved require lead_to(tariff, plans, stretch.start, goal)
  proved require every plan in plans { ends_in_reach(tariff, plan, stretch.start, goal.departure) }
  proved require every plan in plans { is_small(plan.quote, stretch.start) }
  claim lead_to(tariff, result, stretch.end, goal)
  claim every plan in result { is_small(plan.quote, stretch.end) }
  claim every plan in result { ends_in_reach(tariff, plan, stretch.end, goal.departure) }

  // However long the stay, there's at most a plan for each minute of an hour, one for the day
  // ticket and one for the evening ticket. That's what keeps the search fast.
  claim result.size <= 62
  claim terminates

  var longer = List<Plan>()
  longer.reserve(plans.size + 2)
  for at, plan in plans {
    invariant longer.size == at
    invariant every done in longer { is_small(done.quote, stretch.end) }

    longer.push(with_hours(plan, stretch.end, stretch.hour_price))
  }

  // A ticket for the whole stretch wastes whatever a plan has left, so only the best needs trying.
  best = best_quote(plans)
  if stretch.day is some(day) { longer.push(bought_after(best, day)) }
  if stretch.evening is some(evening) { longer.push(bought_after(best, evening)) }
  for hour in stretch.early_hours {
    // Without this, the proof needs a long search.
    invariant every done in longer { is_small(done.quote, stretch.end) }

    longer.push(bought_after(best, hour))
  }

  proof crossing_keeps_the_goal(tariff, plans, stretch, goal, best, longer)

  // The plans end at no more than 62 different minutes, and pruning leaves at most one for each.
  proof crossing_stays_in_reach(tariff, plans, stretch, goal.departure, best, longer)

  spec tried = longer
  useful = useful_plans(longer)
  proof pruning_keeps_the_goal(tariff, tried, useful, stretch.end, goal)
  proof few_plans_are_left(tariff, useful, stretch.end, goal.departure)
  useful
}

// Adds the fewest hour tickets that make the plan last to `end`.
fn with_hours(plan: Plan, end: Minute, hour_price: Price) -> Plan {
  proved require is_small(plan.quote, min(plan.until, end))
  claim is_small(result.quote, end)
  claim is_topped_up(plan, result, end, hour_price)

  if plan.until >= end { return plan }
  hours = (end - plan.until).ceil_div(minutes_per_hour)
  until = plan.until + hours * minutes_per_hour
  bought_after(plan.quote, Plan { quote: Quote { total: hours * hour_price, hours }, until })
}

fn bought_after(earlier: Quote, later: Plan) -> Plan {
  proved require fit_together(earlier, later.quote)

  quote = Quote {
    total: earlier.total + later.quote.total,
    hours: earlier.hours + later.quote.hours,
    evenings: earlier.evenings + later.quote.evenings,
    days: earlier.days + later.quote.days,
  }

  Plan { quote, until: later.until }
}

// Keeps the plans that are better than all which last as long, and one of any that tie. This is
// what limits the number of plans.
fn useful_plans(take plans: List<Plan>) -> List<Plan> {
  claim every plan in result { (old plans).has(plan) }
  claim every plan in old plans {
    any kept in result { outdoes(kept, plan) }
  }

  // Nothing is kept that could have been dropped.
  claim has_no_spare(result)

  plans.sort_by(plan => (-plan.until, plan.quote.rank()))
  var useful = List<Plan>()
  useful.reserve(plans.size)
  for at, plan in plans {
    invariant every kept in useful { plans[..at].has(kept) }
    invariant every seen in plans[..at] {
      any kept in useful { outdoes(kept, seen) }
    }

    if useful.last() is some(last) and last.quote.rank() <= plan.quote.rank() { continue }
    useful.push(plan)
  }

  useful
}

fn best_quote(plans: [Plan]) -> Quote {
  require not plans.is_empty()
  claim is_best_of(plans, result)

  var best = plans[0].quote
  for plan in plans {
    if plan.quote.rank() < best.rank() { best = plan.quote }
  }

  best
}

// The lower rank wins: least price, then fewest tickets, most days and most evenings (R9).
fn Quote.rank(self) -> (Int, Int, Int, Int) {
  (@total, @hours + @evenings + @days, -@days, -@evenings)
}
