// Why the search holds few plans. Each one ends within the hour, or else when the present day or
// evening ticket does, and no two that survive pruning end at the same minute.
part of pricing

// Each plan lasts longer than those after it, and is worse than they are.
spec fn has_no_spare(plans: [Plan]) -> Bool {
  every later in 0..plans.size {
    every earlier in 0..later {
      plans[earlier].until > plans[later].until
        and not plans[earlier].quote.tally().is_no_worse_than(plans[later].quote.tally())
    }
  }
}

// The ticket covers the minutes from `now` to `until - 1`, and there it or the stay ends.
spec fn runs_to(tariff: Tariff, ticket: Ticket, now: Int, until: Int, departure: Int) -> Bool {
  now < until <= departure
    and (every minute in now..until { tickets.covers(tariff, ticket, minute) })
    and (until == departure or not tickets.covers(tariff, ticket, until))
}

spec fn ends_in_reach(tariff: Tariff, plan: Plan, now: Int, departure: Int) -> Bool {
  now <= plan.until < now + 60
    or runs_to(tariff, tickets.day_at(tariff, now), now, plan.until, departure)
    or runs_to(tariff, tickets.evening_at(tariff, now), now, plan.until, departure)
}

proof fn crossing_stays_in_reach(
  tariff: Tariff,
  plans: [Plan],
  stretch: Stretch,
  departure: Int,
  best: Quote,
  longer: [Plan],
) {
  require is_stretch(tariff, stretch, departure) and is_crossing(plans, stretch, best, longer)
  require every plan in plans { ends_in_reach(tariff, plan, stretch.start, departure) }
  claim every plan in longer { ends_in_reach(tariff, plan, stretch.end, departure) }
}

// Which of the 62 possible endings a plan has.
spec fn ending(tariff: Tariff, plan: Plan, now: Int, departure: Int) -> Int {
  if now <= plan.until < now + 60 { return plan.until - now }
  if runs_to(tariff, tickets.day_at(tariff, now), now, plan.until, departure) { 60 } else { 61 }
}

proof fn few_plans_are_left(tariff: Tariff, plans: [Plan], now: Int, departure: Int) {
  require has_no_spare(plans)
  require every plan in plans { ends_in_reach(tariff, plan, now, departure) }
  claim plans.size <= 62

  pigeonhole_in_range(plans, plan => ending(tariff, plan, now, departure), 0, 62)
}
