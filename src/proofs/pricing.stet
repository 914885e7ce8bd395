// Why the search finds the best tickets. A plan's outcome is its tally if the rest of the stay is
// covered in the best way. No plan's outcome ever beats the best tally for the whole stay, and
// there's always a plan whose outcome equals it.
part of pricing

// The end of the stay, and the best tally for all of it.
spec data Goal { departure: Int, best: Tally }

spec fn Quote.count(self) -> Int { @hours + @evenings + @days }

// The quote has at most a ticket for each Minute before `now`, which is why nothing overflows.
spec fn is_small(quote: Quote, now: Int) -> Bool {
  quote.count() <= now + clock.max_minute and quote.total <= quote.count() * max_price
}

spec fn fit_together(quote: Quote, other: Quote) -> Bool {
  quote.count() + other.count() <= 2 * clock.max_minute
    and quote.total + other.total <= 2 * clock.max_minute * max_price
}

spec fn outcome(tariff: Tariff, plan: Plan, departure: Int) -> Tally {
  plan.quote.tally().plus(tickets.best(tariff, plan.until, departure))
}

spec fn is_sound(tariff: Tariff, plan: Plan, now: Int, goal: Goal) -> Bool {
  plan.until >= now and goal.best.is_no_worse_than(outcome(tariff, plan, goal.departure))
}

spec fn reaches(tariff: Tariff, plan: Plan, goal: Goal) -> Bool {
  outcome(tariff, plan, goal.departure).is_no_worse_than(goal.best)
}

spec fn lead_to(tariff: Tariff, plans: [Plan], now: Int, goal: Goal) -> Bool {
  (every plan in plans { is_sound(tariff, plan, now, goal) })
    and any plan in plans { reaches(tariff, plan, goal) }
}

spec fn outdoes(plan: Plan, other: Plan) -> Bool {
  plan.until >= other.until and plan.quote.tally().is_no_worse_than(other.quote.tally())
}

spec fn is_best_of(plans: [Plan], best: Quote) -> Bool {
  (any plan in plans { plan.quote == best })
    and every plan in plans { best.tally().is_no_worse_than(plan.quote.tally()) }
}

spec fn hours_tally(hours: Int, hour_price: Int) -> Tally {
  Tally { total: hours * hour_price, hours }
}

spec fn is_topped_up(plan: Plan, longer: Plan, end: Int, hour_price: Int) -> Bool {
  hours = longer.quote.hours - plan.quote.hours
  if plan.until >= end { return longer == plan }
  longer.until == plan.until + 60 * hours
    and end <= longer.until < end + 60
    and longer.quote.tally() == plan.quote.tally().plus(hours_tally(hours, hour_price))
}

// The offer is this ticket, which covers the whole stretch. If it's none, the ticket covers none.
spec fn is_offer(
  tariff: Tariff,
  offer: Plan?,
  ticket: Ticket,
  stretch: Stretch,
  departure: Int,
) -> Bool {
  plan = offer else return every minute in stretch.start..stretch.end {
    not tickets.covers(tariff, ticket, minute)
  }

  plan.quote.tally() == tickets.tally_of_one(tariff, ticket)
    and stretch.end <= plan.until <= departure
    and (every minute in stretch.start..plan.until { tickets.covers(tariff, ticket, minute) })
    and (plan.until == departure or not tickets.covers(tariff, ticket, plan.until))
}

// The offer is an hour ticket that starts before `now`, and covers it.
spec fn is_early_hour(tariff: Tariff, offer: Plan, now: Int) -> Bool {
  now < offer.until < now + 60
    and offer.quote.tally() == tickets.tally_of_one(tariff, :hour(offer.until - 60))
}

// The hour ticket from `first` is no cheaper than today's, or an offer at its price lasts as long.
spec fn is_matched(tariff: Tariff, offers: [Plan], todays_price: Int, first: Int) -> Bool {
  cost = tickets.price_of(tariff, :hour(first)) else 0
  cost >= todays_price
    or any offer in offers { offer.until >= first + 60 and offer.quote.total == cost }
}

spec fn are_early_hours(tariff: Tariff, offers: [Plan], now: Int, todays_price: Int) -> Bool {
  (every offer in offers { is_early_hour(tariff, offer, now) })
    and every first in now - 59..now { is_matched(tariff, offers, todays_price, first) }
}

spec fn is_stretch(tariff: Tariff, stretch: Stretch, departure: Int) -> Bool {
  day = tickets.day_at(tariff, stretch.start)
  evening = tickets.evening_at(tariff, stretch.start)
  stretch.start < stretch.end <= departure
    and is_offer(tariff, stretch.day, day, stretch, departure)
    and is_offer(tariff, stretch.evening, evening, stretch, departure)
    and are_early_hours(tariff, stretch.early_hours, stretch.start, stretch.hour_price)
    and (every offer in stretch.early_hours { stretch.end <= offer.until })
    and every minute in stretch.start..stretch.end {
      ((tariff.day is none and tickets.is_plain(tariff.calendar, :day))
          or tickets.day_at(tariff, minute) == day)
        and (tariff.evening is none or tickets.evening_at(tariff, minute) == evening)
        and tickets.price_of(tariff, :hour(minute)) == stretch.hour_price
    }
}

spec fn Stretch.offers(self) -> [Plan] {
  (if @day is some(day) { [day] } else { [] })
    + (if @evening is some(evening) { [evening] } else { [] })
    + @early_hours
}

proof fn hours_are_no_better(
  tariff: Tariff,
  stretch: Stretch,
  start: Int,
  hours: Int,
  departure: Int,
) {
  require is_stretch(tariff, stretch, departure) and stretch.start <= start
  require hours >= 0 and start + 60 * hours < stretch.end + 60
  decreases hours
  claim tickets.best(tariff, start, departure).is_no_worse_than(
    hours_tally(hours, stretch.hour_price).plus(tickets.best(tariff, start + 60 * hours, departure))
  )

  if hours > 0 {
    tickets.no_choice_is_better(tariff, :hour(start), start, departure)
    hours_are_no_better(tariff, stretch, start + 60, hours - 1, departure)
  }
}

spec fn an_offer_is_as_good(tariff: Tariff, stretch: Stretch, departure: Int, best: Tally) -> Bool {
  any offer in stretch.offers() { outcome(tariff, offer, departure).is_no_worse_than(best) }
}

// For a minute in a stretch, no hour ticket beats both the offers and the one that starts then.
proof fn other_hours_are_no_better(
  tariff: Tariff,
  stretch: Stretch,
  first: Int,
  start: Int,
  departure: Int,
) {
  require is_stretch(tariff, stretch, departure) and stretch.start <= start < stretch.end
  require first <= start < first + 60

  spec other = tickets.best_with(tariff, :hour(first), start, departure)
  claim an_offer_is_as_good(tariff, stretch, departure, other)
    or hours_tally(1, stretch.hour_price)
      .plus(tickets.best(tariff, start + 60, departure))
      .is_no_worse_than(other)

  cost = tickets.price_of(tariff, :hour(first)) else 0
  if cost >= stretch.hour_price {
    tickets.part_costs_no_more(tariff, first + 60, departure, start + 60, departure)
    return
  }

  if stretch.early_hours.first_where(
    offer => offer.until >= first + 60 and offer.quote.total == cost
  ) is some(offer) {
    tickets.part_costs_no_more(tariff, first + 60, departure, offer.until, departure)
  }
}

// For a minute in a stretch, any day or evening ticket that covers it is one of the offers.
proof fn other_tickets_are_offered(
  tariff: Tariff,
  stretch: Stretch,
  ticket: Ticket,
  start: Int,
  departure: Int,
) {
  require is_stretch(tariff, stretch, departure) and stretch.start <= start < stretch.end
  require tickets.covers(tariff, ticket, start) and ticket is not :hour(_)
  claim an_offer_is_as_good(
    tariff,
    stretch,
    departure,
    tickets.best_with(tariff, ticket, start, departure),
  )
}

// From inside a stretch, it's best to buy one of its offers at once, or else hours to its end.
proof fn best_way_across(tariff: Tariff, stretch: Stretch, start: Int, hours: Int, departure: Int) {
  require is_stretch(tariff, stretch, departure) and stretch.start <= start
  require hours >= 0 and start + 60 * hours < stretch.end + 60
  decreases hours

  spec best = tickets.best(tariff, start, departure)
  claim an_offer_is_as_good(tariff, stretch, departure, best)
    or hours_tally(hours, stretch.hour_price)
      .plus(tickets.best(tariff, start + 60 * hours, departure))
      .is_no_worse_than(best)

  if hours == 0 { return }
  ticket = tickets.best_first(tariff, start, departure)
  if ticket is :hour(first) {
    other_hours_are_no_better(tariff, stretch, first, start, departure)
    best_way_across(tariff, stretch, start + 60, hours - 1, departure)
  } else {
    other_tickets_are_offered(tariff, stretch, ticket, start, departure)
  }
}

spec fn is_bought_after(earlier: Quote, offer: Plan, plan: Plan) -> Bool {
  plan.until == offer.until and plan.quote.tally() == earlier.tally().plus(offer.quote.tally())
}

// `longer` is each plan topped up with hours, and then each offer bought after the `best` plan.
spec fn is_crossing(plans: [Plan], stretch: Stretch, best: Quote, longer: [Plan]) -> Bool {
  longer.size == plans.size + stretch.offers().size
    and (every i in 0..plans.size {
      is_topped_up(plans[i], longer[i], stretch.end, stretch.hour_price)
    })
    and every i in plans.size..longer.size {
      is_bought_after(best, stretch.offers()[i - plans.size], longer[i])
    }
}

// Each offer is one of the choices that `best` weighs at the start of the stretch.
proof fn no_offer_is_better(tariff: Tariff, stretch: Stretch, offer: Plan, departure: Int) {
  require is_stretch(tariff, stretch, departure) and stretch.offers().has(offer)
  claim offer.until >= stretch.end
  claim tickets.best(tariff, stretch.start, departure)
    .is_no_worse_than(outcome(tariff, offer, departure))

  if stretch.early_hours.has(offer) {
    tickets.no_choice_is_better(tariff, :hour(offer.until - 60), stretch.start, departure)
  }
}

proof fn crossing_keeps_the_goal(
  tariff: Tariff,
  plans: [Plan],
  stretch: Stretch,
  goal: Goal,
  best: Quote,
  longer: [Plan],
) {
  require is_stretch(tariff, stretch, goal.departure)
    and lead_to(tariff, plans, stretch.start, goal)
  require is_best_of(plans, best) and is_crossing(plans, stretch, best, longer)
  claim lead_to(tariff, longer, stretch.end, goal)

  prove every i in 0..longer.size { is_sound(tariff, longer[i], stretch.end, goal) } by {
    if i >= plans.size {
      if plans.find_where(plan => plan.quote == best) is some(at) {
        tickets.part_costs_no_more(
          tariff,
          stretch.start,
          goal.departure,
          plans[at].until,
          goal.departure,
        )
        no_offer_is_better(tariff, stretch, stretch.offers()[i - plans.size], goal.departure)
      }
    } else if plans[i].until < stretch.end {
      hours_are_no_better(
        tariff,
        stretch,
        plans[i].until,
        longer[i].quote.hours - plans[i].quote.hours,
        goal.departure,
      )
    }
  }

  if plans.find_where(plan => reaches(tariff, plan, goal)) is some(at) {
    if plans[at].until < stretch.end {
      best_way_across(
        tariff,
        stretch,
        plans[at].until,
        longer[at].quote.hours - plans[at].quote.hours,
        goal.departure,
      )

      rest = tickets.best(tariff, plans[at].until, goal.departure)
      if stretch.offers()
            .find_where(offer => outcome(tariff, offer, goal.departure).is_no_worse_than(rest))
          is some(n) {
        prove reaches(tariff, longer[plans.size + n], goal)
      }
    }
  }
}

proof fn pruning_keeps_the_goal(
  tariff: Tariff,
  plans: [Plan],
  useful: [Plan],
  now: Int,
  goal: Goal,
) {
  require lead_to(tariff, plans, now, goal) and every plan in useful { plans.has(plan) }
  require every plan in plans {
    any kept in useful { outdoes(kept, plan) }
  }

  claim lead_to(tariff, useful, now, goal)

  if plans.first_where(plan => reaches(tariff, plan, goal)) is some(plan) {
    if useful.first_where(kept => outdoes(kept, plan)) is some(kept) {
      tickets.part_costs_no_more(tariff, plan.until, goal.departure, kept.until, goal.departure)
    }
  }
}
