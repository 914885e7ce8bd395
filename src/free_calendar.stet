// The free minutes that a tariff's `on` lines set for particular days (R17).
//
// They're kept apart from the prices, so that neither kind of line slows the use of the other.
import ./calendar { Days, Form, weekday }
import ./tariff { FreeMinutes }
import ./tickets { free_minutes_on }

// A day number or a weekday, as one form of DAYS names it.
pub data FreeSlot { form: Form, number: Int }

// As in a Calendar, a span has an entry for each of its days.
pub type FreeCalendar { pub readonly minutes: Map<FreeSlot, FreeMinutes> = Map() }

pub fn FreeCalendar.new() -> FreeCalendar { FreeCalendar {} }

pub fn FreeCalendar.is_empty(self) -> Bool { @minutes.is_empty() }

// Returns whether any of the days already has free minutes that were set in the same form.
pub fn FreeCalendar.has_any(self, days: Days) -> Bool {
  days.numbers.any(number => @minutes.has(FreeSlot { form: days.form, number }))
}

pub fn FreeCalendar.set(edit self, days: Days, minutes: FreeMinutes) {
  claim every slot: FreeSlot {
    @minutes.get(slot)
      == if slot.form == days.form and days.numbers.has(slot.number) {
        some(minutes)
      } else {
        (old @minutes).get(slot)
      }
  }

  for number in days.numbers { @minutes[FreeSlot { form: days.form, number }] = minutes }
}

// `plain` is the plain line's free minutes.
pub fn FreeCalendar.minutes_on(self, day: Int, plain: FreeMinutes) -> FreeMinutes {
  claim result == free_minutes_on(self, day, plain)

  @minutes.get(FreeSlot { form: :date, number: day })
    else @minutes.get(FreeSlot { form: :span, number: day })
    else @minutes.get(FreeSlot { form: :weekdays, number: weekday(day) })
    else plain
}
