// Why the search finds the best tickets. A plan's outcome is its tally if the rest of the stay is
// covered in the best way. No plan's outcome ever beats the best tally for the whole stay, and
// there's always a plan whose outcome equals it.
part of pricing

// The end of the stay, and the best tally for all of it.
spec data Goal { departure: Int, best: Tally }

spec fn Quote.count(self) -> Int { @hours + @evenings + @days }

// The quote has at most a ticket for each Minute before `now`, which is why nothing overflows.
spec fn is_small(quote: Quote, now: Int) -> Bool {
  quote.count() <= now + clock.max_minute and quote.total <= quote.count() * max_price
}

spec fn fit_together(quote: Quote, other: Quote) -> Bool {
  quote.count() + other.count() <= 2 * clock.max_minute
    and quote.total + other.total <= 2 * clock.max_minute * max_price
}

spec fn outcome(tariff: Tariff, plan: Plan, departure: Int) -> Tally {
  plan.quote.tally().plus(tickets.best(tariff, plan.until, departure))
}

spec fn is_sound(tariff: Tariff, plan: Plan, now: Int, goal: Goal) -> Bool {
  plan.until >= now and goal.best.is_no_worse_than(outcome(tariff, plan, goal.departure))
}

spec fn reaches(tariff: Tariff, plan: Plan, goal: Goal) -> Bool {
  outcome(tariff, plan, goal.departure).is_no_worse_than(goal.best)
}

spec fn lead_to(tariff: Tariff, plans: [Plan], now: Int, goal: Goal) -> Bool {
  (every plan in plans { is_sound(tariff, plan, now, goal) })
    and any plan in plans { reaches(tariff, plan, goal) }
}

spec fn outdoes(plan: Plan, other: Plan) -> Bool {
  plan.until >= other.until and plan.quote.tally().is_no_worse_than(other.quote.tally())
}

spec fn is_best_of(plans: [Plan], best: Quote) -> Bool {
  (any plan in plans { plan.quote == best })
    and every plan in plans { best.tally().is_no_worse_than(plan.quote.tally()) }
}

spec fn hours_tally(hours: Int, hour_price: Int) -> Tally {
  Tally { total: hours * hour_price, hours }
}

spec fn is_topped_up(plan: Plan, longer: Plan, end: Int, hour_price: Int) -> Bool {
  hours = longer.quote.hours - plan.quote.hours
  if plan.until >= end { return longer == plan }
  longer.until == plan.until + 60 * hours
    and end <= longer.until < end + 60
    and longer.quote.tally() == plan.quote.tally().plus(hours_tally(hours, hour_price))
}

// The offer is this ticket, which covers the whole stretch. If it's none, the ticket covers none.
spec fn is_offer(
  tariff: Tariff,
  offer: Plan?,
  ticket: Ticket,
  stretch: Stretch,
  departure: Int,
) -> Bool {
  plan = offer else return every minute in stretch.start..stretch.end {
    not tickets.covers(tariff, ticket, minute)
  }

  plan.quote.tally() == tickets.tally_of_one(tariff, ticket)
    and stretch.end <= plan.until <= departure
    and (every minute in stretch.start..plan.until { tickets.covers(tariff, ticket, minute) })
    and (plan.until == departure or not tickets.covers(tariff, ticket, plan.until))
}

spec fn is_stretch(tariff: Tariff, stretch: Stretch, departure: Int) -> Bool {
  day = tickets.day_at(tariff, stretch.start)
  evening = tickets.evening_at(tariff, stretch.start)
  stretch.start < stretch.end <= departure
    and is_offer(tariff, stretch.day, day, stretch, departure)
    and is_offer(tariff, stretch.evening, evening, stretch, departure)
    and every minute in stretch.start..stretch.end {
      (tariff.day is none or tickets.day_at(tariff, minute) == day)
        and (tariff.evening is none or tickets.evening_at(tariff, minute) == evening)
    }
}

proof fn an_hour_first(tariff: Tariff, start: Int, departure: Int) {
  require start < departure
  claim tickets.best_with(tariff, :hour(start), start, departure)
    == hours_tally(1, tariff.hour).plus(tickets.best(tariff, start + 60, departure))
}

proof fn hours_are_no_better(tariff: Tariff, start: Int, hours: Int, departure: Int) {
  require hours >= 0 and start + 60 * hours < departure + 60
  decreases hours
  claim tickets.best(tariff, start, departure).is_no_worse_than(
    hours_tally(hours, tariff.hour).plus(tickets.best(tariff, start + 60 * hours, departure))
  )

  if hours > 0 {
    an_hour_first(tariff, start, departure)
    hours_are_no_better(tariff, start + 60, hours - 1, departure)
  }
}

proof fn an_offer_first(
  tariff: Tariff,
  offer: Plan,
  ticket: Ticket,
  stretch: Stretch,
  minute: Int,
  departure: Int,
) {
  require is_offer(tariff, offer, ticket, stretch, departure)
    and stretch.start <= minute < stretch.end
  claim tickets.best_with(tariff, ticket, minute, departure) == outcome(tariff, offer, departure)
}

spec fn offer_is_as_good(tariff: Tariff, offer: Plan?, departure: Int, best: Tally) -> Bool {
  offer is some(plan) and outcome(tariff, plan, departure).is_no_worse_than(best)
}

// From inside a stretch, it's best to buy one of its offers at once, or else hours to its end.
proof fn best_way_across(tariff: Tariff, stretch: Stretch, start: Int, hours: Int, departure: Int) {
  require is_stretch(tariff, stretch, departure) and stretch.start <= start
  require hours >= 0 and start + 60 * hours < stretch.end + 60
  decreases hours

  spec best = tickets.best(tariff, start, departure)
  claim offer_is_as_good(tariff, stretch.day, departure, best)
    or offer_is_as_good(tariff, stretch.evening, departure, best)
    or hours_tally(hours, tariff.hour)
      .plus(tickets.best(tariff, start + 60 * hours, departure))
      .is_no_worse_than(best)

  if hours == 0 { return }
  first = tickets.best_first(tariff, start, departure)
  if first is :hour(_) {
    best_way_across(tariff, stretch, start + 60, hours - 1, departure)
  }
}

spec fn is_bought_after(earlier: Quote, offer: Plan?, plan: Plan) -> Bool {
  offer is some(later)
    and plan.until == later.until
    and plan.quote.tally() == earlier.tally().plus(later.quote.tally())
}

proof fn offers_are_sound(tariff: Tariff, plan: Plan, stretch: Stretch, goal: Goal, longer: Plan) {
  require is_stretch(tariff, stretch, goal.departure)
    and is_sound(tariff, plan, stretch.start, goal)
  require is_bought_after(plan.quote, stretch.day, longer)
    or is_bought_after(plan.quote, stretch.evening, longer)
  claim is_sound(tariff, longer, stretch.end, goal)

  tickets.part_costs_no_more(tariff, stretch.start, goal.departure, plan.until, goal.departure)

  // Each offer is one of the choices that `best` weighs at the start of the stretch.
  if stretch.day is some(offer) {
    day = tickets.day_at(tariff, stretch.start)
    an_offer_first(tariff, offer, day, stretch, stretch.start, goal.departure)
    tickets.no_choice_is_better(tariff, day, stretch.start, goal.departure)
  }

  // The same goes for the evening.
  if stretch.evening is some(offer) {
    evening = tickets.evening_at(tariff, stretch.start)
    an_offer_first(tariff, offer, evening, stretch, stretch.start, goal.departure)
    tickets.no_choice_is_better(tariff, evening, stretch.start, goal.departure)
  }
}

proof fn crossing_keeps_the_goal(
  tariff: Tariff,
  plans: [Plan],
  stretch: Stretch,
  goal: Goal,
  best: Quote,
  longer: [Plan],
) {
  require is_stretch(tariff, stretch, goal.departure)
    and lead_to(tariff, plans, stretch.start, goal)
  require is_best_of(plans, best) and plans.size <= longer.size
  require every i in 0..plans.size { is_topped_up(plans[i], longer[i], stretch.end, tariff.hour) }
  require every i in plans.size..longer.size {
    is_bought_after(best, stretch.day, longer[i])
      or is_bought_after(best, stretch.evening, longer[i])
  }

  require stretch.day is none or any plan in longer { is_bought_after(best, stretch.day, plan) }
  require stretch.evening is none
    or any plan in longer { is_bought_after(best, stretch.evening, plan) }
  claim lead_to(tariff, longer, stretch.end, goal)

  prove every i in 0..longer.size { is_sound(tariff, longer[i], stretch.end, goal) } by {
    if i >= plans.size {
      if plans.find_where(plan => plan.quote == best) is some(at) {
        offers_are_sound(tariff, plans[at], stretch, goal, longer[i])
      }
    } else if plans[i].until < stretch.end {
      hours_are_no_better(
        tariff,
        plans[i].until,
        longer[i].quote.hours - plans[i].quote.hours,
        goal.departure,
      )
    }
  }

  if plans.find_where(plan => reaches(tariff, plan, goal)) is some(at) {
    if plans[at].until < stretch.end {
      best_way_across(
        tariff,
        stretch,
        plans[at].until,
        longer[at].quote.hours - plans[at].quote.hours,
        goal.departure,
      )
    }
  }
}

proof fn pruning_keeps_the_goal(
  tariff: Tariff,
  plans: [Plan],
  useful: [Plan],
  now: Int,
  goal: Goal,
) {
  require lead_to(tariff, plans, now, goal) and every plan in useful { plans.has(plan) }
  require every plan in plans {
    any kept in useful { outdoes(kept, plan) }
  }

  claim lead_to(tariff, useful, now, goal)

  if plans.first_where(plan => reaches(tariff, plan, goal)) is some(plan) {
    if useful.first_where(kept => outdoes(kept, plan)) is some(kept) {
      tickets.part_costs_no_more(tariff, plan.until, goal.departure, kept.until, goal.departure)
    }
  }
}
