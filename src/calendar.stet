// What a tariff's `on` lines set for particular days: prices (R12) and free minutes (R17).
import ./tariff { FreeMinutes, Price, max_free_minutes, max_price }
import ./tickets { amount_on }

// What a line sets: the price of one kind of ticket, or the free minutes. Each name is the word in
// the line.
pub type Term = hour | evening | day | free

// A price, or a number of free minutes. Where it's optional, none means that the ticket isn't sold.
pub type Amount = Int where 0 <= it <= max_price

// An hour ticket is always sold, only a day ticket can cost 0, and every day has its free minutes.
pub table is_allowed(term: Term, amount: Amount?) -> Bool {
  :hour or :free    | none          => false
  :hour or :evening | some(0)       => false
  :free             | some(minutes) => minutes <= max_free_minutes
  _                 | _             => true
}

pub type Form = date | span | weekdays

// Day numbers, or for weekdays, 0 for Monday to 6 for Sunday.
pub data Days { form: Form, numbers: List<Int> }

// One of those days.
pub data Slot { form: Form, number: Int }

// Each term has its own map, at `Int(term)`, so that the lines for one never slow the use of
// another. A span has an entry for each of its days, so a lookup doesn't depend on how many lines
// there were. A century has 36,525 days.
pub type Calendar { pub readonly by_term: [Map<Slot, Amount?>; 4] }
  claim every term: Term {
    every _, amount in @by_term[Int(term)] { is_allowed(term, amount) }
  }

pub fn Calendar.new() -> Calendar { Calendar { by_term: [Map(), Map(), Map(), Map()] } }

// Returns whether any `on` line sets this term.
pub inline fn Calendar.varies(self, term: Term) -> Bool { not @by_term[Int(term)].is_empty() }

// Returns whether the term has already been set for any of the days, in the same form.
pub fn Calendar.has_any(self, term: Term, days: Days) -> Bool {
  days.numbers.any(number => @by_term[Int(term)].has(Slot { form: days.form, number }))
}

pub fn Calendar.set(edit self, term: Term, days: Days, amount: Amount?) {
  require is_allowed(term, amount)
  claim every other: Term {
    every slot: Slot {
      @by_term[Int(other)].get(slot)
        == if other == term and slot.form == days.form and days.numbers.has(slot.number) {
          some(amount)
        } else {
          (old @by_term)[Int(other)].get(slot)
        }
    }
  }

  edit amounts = @by_term[Int(term)]
  for number in days.numbers { amounts[Slot { form: days.form, number }] = amount }
}

// Returns a term's amount on a day. `plain` is the plain line's.
// It's inline so that a term with no `on` lines doesn't pay for a call.
pub inline fn Calendar.amount(self, term: Term, day: Int, plain: Amount?) -> Amount? {
  claim result == amount_on(self, term, day, plain)

  if @varies(term) { @look_up(term, day, plain) } else { plain }
}

// A date outranks a span, which outranks weekdays, which outrank the plain line.
fn Calendar.look_up(self, term: Term, day: Int, plain: Amount?) -> Amount? {
  amounts = @by_term[Int(term)]
  if amounts.get(Slot { form: :date, number: day }) is some(amount) { return amount }
  if amounts.get(Slot { form: :span, number: day }) is some(amount) { return amount }
  if amounts.get(Slot { form: :weekdays, number: weekday(day) }) is some(amount) { return amount }
  plain
}

pub inline fn Calendar.hour_price(self, day: Int, plain: Price) -> Price {
  claim result == amount_on(self, :hour, day, plain)

  @amount(:hour, day, plain) else panic("an hour ticket is always sold")
}

pub inline fn Calendar.free_minutes(self, day: Int, plain: FreeMinutes) -> FreeMinutes {
  claim result == amount_on(self, :free, day, plain)

  @amount(:free, day, plain) else panic("every day has its free minutes")
}

// Day 4 was a Monday.
fn weekday(day: Int) -> Int { (day.floor_mod(7) - 4).floor_mod(7) }
