// The prices that a tariff's `on` lines set for particular days (R12).
import ./tariff { Price, max_price }
import ./tickets { price_on }

// Each name is the word in an `on` line.
pub type Kind = hour | evening | day

pub type Form = date | span | weekdays

// Day numbers, or for weekdays, 0 for Monday to 6 for Sunday.
pub data Days { form: Form, numbers: List<Int> }

// One kind of ticket on one of those days.
pub data Slot { kind: Kind, form: Form, number: Int }

pub type DayPrice = Int where 0 <= it <= max_price

// A price that's none means that the ticket isn't sold. A span has an entry for each of its days,
// so a lookup doesn't depend on how many lines there were. A century has 36,525 days.
pub type Calendar { pub readonly prices: Map<Slot, DayPrice?> = Map() }
  claim every slot, price in @prices { is_allowed(slot.kind, price) }

// An hour ticket is always sold, and only a day ticket can be free.
pub table is_allowed(kind: Kind, price: DayPrice?) -> Bool {
  :hour             | none    => false
  :hour or :evening | some(0) => false
  _                 | _       => true
}

pub fn Calendar.new() -> Calendar { Calendar {} }

pub fn Calendar.is_empty(self) -> Bool { @prices.is_empty() }

// Returns whether any of the days already has a price that was set in the same form.
pub fn Calendar.has_any(self, kind: Kind, days: Days) -> Bool {
  days.numbers.any(number => @prices.has(Slot { kind, form: days.form, number }))
}

pub fn Calendar.set(edit self, kind: Kind, days: Days, price: DayPrice?) {
  require is_allowed(kind, price)
  claim every slot: Slot {
    @prices.get(slot)
      == if slot.kind == kind and slot.form == days.form and days.numbers.has(slot.number) {
        some(price)
      } else {
        (old @prices).get(slot)
      }
  }

  for number in days.numbers { @prices[Slot { kind, form: days.form, number }] = price }
}

// Returns a ticket's price on a day, or none if it isn't sold. `plain` is the plain line's price.
// It's inline so that a tariff with no `on` lines doesn't pay for a call.
pub inline fn Calendar.price(self, kind: Kind, day: Int, plain: Price?) -> DayPrice? {
  claim result == price_on(self, kind, day, plain)

  if @is_empty() { plain } else { @look_up(kind, day, plain) }
}

fn Calendar.look_up(self, kind: Kind, day: Int, plain: Price?) -> DayPrice? {
  if @prices.get(Slot { kind, form: :date, number: day }) is some(price) { return price }
  if @prices.get(Slot { kind, form: :span, number: day }) is some(price) { return price }
  if @prices.get(Slot { kind, form: :weekdays, number: weekday(day) }) is some(price) {
    return price
  }

  plain
}

pub inline fn Calendar.hour_price(self, day: Int, plain: Price) -> Price {
  claim result == price_on(self, :hour, day, plain)

  @price(:hour, day, plain) else panic("an hour ticket is always sold")
}

// Day 4 was a Monday.
pub fn weekday(day: Int) -> Int { (day.floor_mod(7) - 4).floor_mod(7) }
