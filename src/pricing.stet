// Finds the cheapest tickets that cover a stay.
//
// The stay is cut into stretches, in each of which the same tickets are worth buying at the same
// prices, so a day has three or four. The search crosses one stretch at a time, and keeps the few
// plans that could still turn out best: a dearer plan survives only if it lasts longer.
part proofs/pricing, proofs/pruning

import ./clock {
  Minute, EarlyMinute, first_minute_reading, high_reading, minutes_per_day, minutes_per_hour,
}
import ./tariff { Price, Tariff, max_free_minutes, max_price }
import ./tickets { Purchase, Tally, Ticket, covers_stay, high, tally }

// No plan has more than a ticket for each minute of its stay.
type Count = Int where 0 <= it <= 2 * clock.max_minute
type Total = Int where 0 <= it <= 2 * clock.max_minute * max_price

// A price, and how many tickets of each kind it's for.
pub data Quote { total: Total = 0, hours: Count = 0, evenings: Count = 0, days: Count = 0 }

pub spec fn Quote.tally(self) -> Tally {
  Tally { total: @total, hours: @hours, evenings: @evenings, days: @days }
}

// Tickets that cover the stay from its arrival up to, but not including, the minute `until`.
data Plan { quote: Quote, until: Int } where until >= -clock.max_minute

// The minutes from `start` to `end - 1`, and the offers: single tickets that cover them all.
data Stretch {
  start: Minute,
  end: Minute,
  hour_price: Price,  // For a ticket that starts in the stretch.
  day: Plan? = none,
  evening: Plan? = none,
  early_hours: List<Plan> = [],  // These start on an earlier day, and are cheaper.
}

// Prices the minutes from `arrival` to `departure - 1`.
pub fn price(tariff: Tariff, arrival: Minute, departure: Minute) -> Quote {
  require arrival <= departure
  spec is_free = tickets.needs_no_ticket(tariff, arrival, departure)

  // P1: the quote is for tickets that cover the stay, and its total is what they cost.
  claim is_free or any bought: Purchase {
    covers_stay(tariff, bought.tickets, arrival, departure)
      and tally(tariff, bought.tickets) == result.tally()
  }

  claim if tickets.has_plain_prices(tariff) {
    result.total
      == result.hours * tariff.hour
        + result.evenings * (tariff.evening?.price else 0)
        + result.days * (tariff.day else 0)
  }

  // P1 and R9: no tickets that cover the stay cost less, or win a tie.
  claim every rival: Purchase {
    if not is_free and covers_stay(tariff, rival.tickets, arrival, departure) {
      result.tally().is_no_worse_than(tally(tariff, rival.tickets))
    }
  } by {
    tickets.nothing_beats_best(tariff, rival.tickets, arrival, departure)
  }

  // P2 and R8: a stay costs nothing just when it needs no ticket, or is all in free days.
  claim (result.total == 0) == (is_free or tickets.is_all_in_free_days(tariff, arrival, departure))
  claim if is_free {
    result == Quote {}
  } else {
    result.tally() == tickets.best(tariff, arrival, departure)
  }

  // Without `on` lines for `free`, only the plain line's minutes make a stay free.
  claim if tickets.is_plain(tariff.calendar, :free) {
    result.tally()
      == if departure - arrival <= tariff.free {
        Tally {}
      } else {
        tickets.best(tariff, arrival, departure)
      }
  }

  // However the days' free minutes follow one another, nobody is let off for more than a day.
  claim if departure - arrival > 1440 { result.tally() == tickets.best(tariff, arrival, departure) }
  claim never panics
  claim terminates

  if departure - arrival <= free_minutes(tariff, arrival) { return Quote {} }

  spec goal = Goal { departure, best: tickets.best(tariff, arrival, departure) }
  var plans: List<Plan> = [Plan { quote: Quote {}, until: arrival }], now: Minute = arrival
  while now < departure {
    invariant lead_to(tariff, plans, now, goal)

    // README.md promises this limit.
    invariant plans.size <= 62

    // This is why there are few plans.
    invariant every plan in plans { ends_in_reach(tariff, plan, now, departure) }

    // This is why no sum overflows.
    invariant every plan in plans { is_small(plan.quote, now) }
    decreases departure - now

    stretch = stretch_from(tariff, now, departure)
    plans = cross(tariff, plans, stretch, proof_only(goal))
    now = stretch.end
  }

  proof {
    prove every plan in plans { outcome(tariff, plan, departure) == plan.quote.tally() }
    best = Purchase { tickets: tickets.best_tickets(tariff, arrival, departure) }
    tickets.best_can_be_bought(tariff, arrival, departure)
    tickets.only_free_days_cost_nothing(tariff, arrival, departure)
    if tickets.has_plain_prices(tariff) { tickets.total_adds_up(tariff, best.tickets) }
  }

  quote = best_quote(plans)
  if not tariff.calendar.varies(:free) or quote.total == 0 { return quote }
  if is_free_if_earlier(tariff, arrival, departure) { Quote {} } else { quote }
}

// P2 and P4: leaving later or arriving earlier never costs less.
pub proof fn longer_never_costs_less(
  tariff: Tariff,
  earlier: Minute,
  arrival: Minute,
  departure: Minute,
  later: Minute,
) {
  require earlier <= arrival <= departure <= later
  claim price(tariff, arrival, departure).total <= price(tariff, earlier, later).total

  // The tickets for the longer stay would cover the shorter one too.
  tickets.part_costs_no_more(tariff, earlier, later, arrival, departure)
}

// Returns the free minutes of the day that `arrival` is in (R17).
inline fn free_minutes(tariff: Tariff, arrival: Minute) -> Int {
  if not tariff.calendar.varies(:free) { return tariff.free }
  day = high_reading(tariff.offset, tariff.changes, arrival).floor_div(minutes_per_day)
  tariff.calendar.free_minutes(day, tariff.free)
}

// Returns whether an earlier arrival would be within its free minutes at this departure (R18). Of
// each day's minutes, only the last needs trying.
fn is_free_if_earlier(tariff: Tariff, arrival: Minute, departure: Minute) -> Bool {
  claim result == tickets.is_free_if_earlier(tariff, arrival, departure)
  claim terminates

  var since: EarlyMinute = departure - max_free_minutes
  while since < arrival {
    // No arrival before `since` is free, as it's over a day ago or its day's last minute wasn't.
    invariant every earlier: Int {
      if earlier < since {
        not tickets.is_within_free_minutes(tariff, earlier, departure)
      }
    }

    decreases arrival - since

    day = high_reading(tariff.offset, tariff.changes, since).floor_div(minutes_per_day)
    since = minute_reaching(tariff, (day + 1) * minutes_per_day, since, arrival)
    if departure - (since - 1) <= tariff.calendar.free_minutes(day, tariff.free) { return true }
  }

  false
}

// Returns the stretch that begins at `now`. Nothing in it goes past `departure`.
fn stretch_from(tariff: Tariff, now: Minute, departure: Minute) -> Stretch {
  proved require now < departure
  claim result.start == now and is_stretch(tariff, result, departure)
  claim terminates

  reading = high_reading(tariff.offset, tariff.changes, now)
  today = reading.floor_div(minutes_per_day)
  hour_price = tariff.calendar.hour_price(today, tariff.hour)
  var stretch = Stretch { start: now, end: departure, hour_price }

  // Midnight only matters if a day ticket may end then, or the hour ticket's price may change.
  if tariff.day is not none or tariff.calendar.varies(:day) or tariff.calendar.varies(:hour) {
    stretch.end = minute_reaching(tariff, (today + 1) * minutes_per_day, now, departure)
  }

  if tariff.calendar.amount(:day, today, tariff.day) is some(total) {
    stretch.day = Plan { quote: Quote { total, days: 1 }, until: stretch.end }
  }

  if tariff.evening is some(evening) {
    // After midnight, this may still be yesterday's evening (R13).
    day = (reading - evening.start).floor_div(minutes_per_day)
    last_start = day * minutes_per_day + evening.start
    if reading < last_start + evening.length()
        and tariff.calendar.amount(:evening, day, evening.price) is some(total) {
      until = minute_reaching(tariff, last_start + evening.length(), now, departure)
      stretch.evening = Plan { quote: Quote { total, evenings: 1 }, until }
      stretch.end = min(stretch.end, until)
    } else {
      stretch.end = minute_reaching(tariff, last_start + minutes_per_day, now, stretch.end)
    }
  }

  if tariff.calendar.varies(:hour) {
    stretch.early_hours = early_hours(tariff, now, today, hour_price)
    if stretch.early_hours.first() is some(soonest) {
      stretch.end = min(stretch.end, soonest.until)
    }
  }

  stretch
}

// Returns the hour tickets that start in the last minute of an earlier day, still cover `now` and
// cost less than today's, in order (R14). If the clock jumps, there can be more than one.
fn early_hours(tariff: Tariff, now: Minute, today: Int, todays_price: Price) -> List<Plan> {
  proved require today == tickets.day_of(tariff, now)
  proved require tickets.price_of(tariff, :hour(now)) == todays_price
  claim are_early_hours(tariff, result, now, todays_price)
  claim every offer in result { result[0].until <= offer.until }
  claim terminates

  var offers = List<Plan>(), since: EarlyMinute = now - minutes_per_hour + 1
  loop {
    invariant now - 60 < since <= now
    invariant every offer in offers { offers[0].until <= offer.until < since + 60 }
    invariant every first in now - 59..since { is_matched(tariff, offers, todays_price, first) }
    decreases now - since

    prove every minute in since..=now {
      high(tariff, since) <= high(tariff, minute) <= high(tariff, now)
    } by {
      clock.high_never_falls(tariff.offset, tariff.changes, since, minute)
      clock.high_never_falls(tariff.offset, tariff.changes, minute, now)
    }

    day = high_reading(tariff.offset, tariff.changes, since).floor_div(minutes_per_day)
    if day == today { return offers }

    since = minute_reaching(tariff, (day + 1) * minutes_per_day, since, now)
    total = tariff.calendar.hour_price(day, tariff.hour)
    if total < todays_price {
      offers.push(Plan { quote: Quote { total, hours: 1 }, until: since - 1 + minutes_per_hour })
    }
  }
}

// Returns the minute after `now` at which the high reading reaches `target`, or `limit` if that
// comes first.
fn minute_reaching(tariff: Tariff, target: Int, now: EarlyMinute, limit: Minute) -> EarlyMinute {
  proved require now < limit and high(tariff, now) < target <= high(tariff, now) + minutes_per_day
  claim now < result <= limit and (result == limit or high(tariff, result) >= target)
  claim every minute in now..result { high(tariff, now) <= high(tariff, minute) < target }
  claim terminates

  min(first_minute_reading(tariff.offset, tariff.changes, now, target), limit)
}

// Takes plans that last to the start of the stretch, and returns plans that last to its end.
fn cross(tariff: Tariff, plans: [Plan], stretch: Stretch, goal: ProofOnly<Goal>) -> List<Plan> {
  proved require is_stretch(tariff, stretch, goal.departure)
  proved require lead_to(tariff, plans, stretch.start, goal)
  proved require every plan in plans { ends_in_reach(tariff, plan, stretch.start, goal.departure) }
  proved require every plan in plans { is_small(plan.quote, stretch.start) }
  claim lead_to(tariff, result, stretch.end, goal)
  claim every plan in result { is_small(plan.quote, stretch.end) }
  claim every plan in result { ends_in_reach(tariff, plan, stretch.end, goal.departure) }

  // However long the stay, there's at most a plan for each minute of an hour, one for the day
  // ticket and one for the evening ticket. That's what keeps the search fast.
  claim result.size <= 62
  claim terminates

  var longer = List<Plan>()
  longer.reserve(plans.size + 2)
  for at, plan in plans {
    invariant longer.size == at
    invariant every done in longer { is_small(done.quote, stretch.end) }

    longer.push(with_hours(plan, stretch.end, stretch.hour_price))
  }

  // A ticket for the whole stretch wastes whatever a plan has left, so only the best needs trying.
  best = best_quote(plans)
  if stretch.day is some(day) { longer.push(bought_after(best, day)) }
  if stretch.evening is some(evening) { longer.push(bought_after(best, evening)) }
  for hour in stretch.early_hours { longer.push(bought_after(best, hour)) }
  proof crossing_keeps_the_goal(tariff, plans, stretch, goal, best, longer)

  // This is what limits the number of plans that are kept.
  proof crossing_stays_in_reach(tariff, plans, stretch, goal.departure, best, longer)

  spec tried = longer
  useful = useful_plans(longer)
  proof pruning_keeps_the_goal(tariff, tried, useful, stretch.end, goal)
  proof few_plans_are_left(tariff, useful, stretch.end, goal.departure)
  useful
}

// Adds the fewest hour tickets that make the plan last to `end`.
fn with_hours(plan: Plan, end: Minute, hour_price: Price) -> Plan {
  proved require is_small(plan.quote, min(plan.until, end))
  claim is_small(result.quote, end)
  claim is_topped_up(plan, result, end, hour_price)

  if plan.until >= end { return plan }
  hours = (end - plan.until).ceil_div(minutes_per_hour)
  until = plan.until + hours * minutes_per_hour
  bought_after(plan.quote, Plan { quote: Quote { total: hours * hour_price, hours }, until })
}

fn bought_after(earlier: Quote, later: Plan) -> Plan {
  proved require fit_together(earlier, later.quote)

  quote = Quote {
    total: earlier.total + later.quote.total,
    hours: earlier.hours + later.quote.hours,
    evenings: earlier.evenings + later.quote.evenings,
    days: earlier.days + later.quote.days,
  }

  Plan { quote, until: later.until }
}

// Keeps the plans that are better than all which last as long, and one of any that tie.
fn useful_plans(take plans: List<Plan>) -> List<Plan> {
  claim every plan in result { (old plans).has(plan) }
  claim every plan in old plans {
    any kept in result { outdoes(kept, plan) }
  }

  // Nothing is kept that could have been dropped.
  claim has_no_spare(result)

  plans.sort_by(plan => (-plan.until, plan.quote.rank()))
  var useful = List<Plan>()
  for at, plan in plans {
    invariant every kept in useful { plans[..at].has(kept) }
    invariant every seen in plans[..at] {
      any kept in useful { outdoes(kept, seen) }
    }

    if useful.last() is some(last) and last.quote.rank() <= plan.quote.rank() { continue }
    useful.push(plan)
  }

  useful
}

fn best_quote(plans: [Plan]) -> Quote {
  require not plans.is_empty()
  claim is_best_of(plans, result)

  var best = plans[0].quote
  for plan in plans {
    if plan.quote.rank() < best.rank() { best = plan.quote }
  }

  best
}

// The lower rank wins: least price, then fewest tickets, most days and most evenings (R9).
fn Quote.rank(self) -> (Int, Int, Int, Int) {
  (@total, @hours + @evenings + @days, -@days, -@evenings)
}
