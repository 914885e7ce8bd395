// Finds the cheapest tickets that cover a stay.
//
// The stay is cut into stretches, in each of which one day ticket and at most one evening ticket
// apply, so a day has about three. The search crosses one stretch at a time, and keeps the few
// plans that could still turn out best: a dearer plan survives only if it lasts longer.
import ./clock { first_minute_reading, high_reading, minutes_per_day, minutes_per_hour }
import ./tariff { Price, Tariff }

// A price, and how many tickets of each kind it's for.
pub data Quote { total: Int = 0, hours: Int = 0, evenings: Int = 0, days: Int = 0 }

// Tickets that cover the stay from its arrival up to, but not including, the minute `until`.
data Plan { quote: Quote, until: Int }

// A stretch lasts up to the minute `end`. `day` and `evening` are the single tickets that cover it.
data Stretch { end: Int, day: Plan?, evening: Plan? }

// Prices the minutes from `arrival` to `departure - 1`.
pub fn price(tariff: Tariff, arrival: Int, departure: Int) -> Quote {
  require arrival <= departure

  if departure - arrival <= tariff.free { return Quote {} }

  var plans: List<Plan> = [Plan { quote: Quote {}, until: arrival }], now = arrival
  while now < departure {
    stretch = stretch_from(tariff, now, departure)
    plans = cross(plans, stretch, tariff.hour)
    now = stretch.end
  }

  best_quote(plans)
}

// Returns the stretch that begins at `now`. Nothing in it goes past `departure`.
fn stretch_from(tariff: Tariff, now: Int, departure: Int) -> Stretch {
  high = high_reading(tariff.offset, tariff.changes, now)
  var stretch = Stretch { end: departure, day: none, evening: none }

  if tariff.day is some(total) {
    next_midnight = (high.floor_div(minutes_per_day) + 1) * minutes_per_day
    stretch.end = minute_reaching(tariff, next_midnight, now, departure)
    stretch.day = Plan { quote: Quote { total, days: 1 }, until: stretch.end }
  }

  if tariff.evening is some(evening) {
    last_start = high - (high - evening.start).floor_mod(minutes_per_day)
    if high < last_start + evening.length() {
      until = minute_reaching(tariff, last_start + evening.length(), now, departure)
      stretch.evening = Plan { quote: Quote { total: evening.price, evenings: 1 }, until }
      stretch.end = min(stretch.end, until)
    } else {
      stretch.end = minute_reaching(tariff, last_start + minutes_per_day, now, stretch.end)
    }
  }

  stretch
}

// Returns the minute after `now` at which the site's clock reaches `target`, or `limit` if that
// comes first.
fn minute_reaching(tariff: Tariff, target: Int, now: Int, limit: Int) -> Int {
  min(first_minute_reading(tariff.offset, tariff.changes, now, target), limit)
}

// Takes plans that last to the start of the stretch, and returns plans that last to its end.
fn cross(plans: [Plan], stretch: Stretch, hour_price: Price) -> List<Plan> {
  var longer = List<Plan>()
  longer.reserve(plans.size + 2)
  for plan in plans { longer.push(with_hours(plan, stretch.end, hour_price)) }

  // A ticket for the whole stretch wastes whatever a plan has left, so only the best needs trying.
  best = best_quote(plans)
  if stretch.day is some(day) { longer.push(bought_after(best, day)) }
  if stretch.evening is some(evening) { longer.push(bought_after(best, evening)) }
  useful_plans(longer)
}

// Adds the fewest hour tickets that make the plan last to `end`.
fn with_hours(plan: Plan, end: Int, hour_price: Price) -> Plan {
  if plan.until >= end { return plan }
  hours = (end - plan.until).ceil_div(minutes_per_hour)
  until = plan.until + hours * minutes_per_hour
  bought_after(plan.quote, Plan { quote: Quote { total: hours * hour_price, hours }, until })
}

fn bought_after(earlier: Quote, later: Plan) -> Plan {
  quote = Quote {
    total: earlier.total + later.quote.total,
    hours: earlier.hours + later.quote.hours,
    evenings: earlier.evenings + later.quote.evenings,
    days: earlier.days + later.quote.days,
  }

  Plan { quote, until: later.until }
}

// Keeps the plans that are better than all which last as long, and one of any that tie.
fn useful_plans(take plans: List<Plan>) -> List<Plan> {
  plans.sort_by(plan => (-plan.until, plan.quote.rank()))
  var useful = List<Plan>()
  for plan in plans {
    if useful.last() is some(last) and last.quote.rank() <= plan.quote.rank() { continue }
    useful.push(plan)
  }

  useful
}

fn best_quote(plans: [Plan]) -> Quote {
  require not plans.is_empty()

  var best = plans[0].quote
  for plan in plans {
    if plan.quote.rank() < best.rank() { best = plan.quote }
  }

  best
}

// The lower rank wins: least price, then fewest tickets, most days and most evenings (R9).
fn Quote.rank(self) -> (Int, Int, Int, Int) {
  (@total, @hours + @evenings + @days, -@days, -@evenings)
}
