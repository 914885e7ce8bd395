// What a car park sells, and at what price.
import ./calendar { Calendar }
import ./clock { Changes, Offset, TimeOfDay, minutes_per_day }

pub const max_price = 1_000_000
pub const max_free_minutes = 1440

// In the smallest coin.
pub type Price = Int where 1 <= it <= max_price
pub type FreeMinutes = Int where 0 <= it <= max_free_minutes

pub data Evening { price: Price, start: TimeOfDay, end: TimeOfDay }

// The prices and `free` are those of the plain lines, which the calendar outranks. A ticket with no
// price isn't sold, and nor is any evening ticket if `evening` is none.
pub data Tariff {
  hour: Price,
  evening: Evening? = none,
  day: Price? = none,
  free: FreeMinutes = 0,
  offset: Offset,
  changes: Changes = [],
  calendar: Calendar = Calendar(),
}

// An evening that ends when it starts lasts a whole day (R6).
pub fn Evening.length(self) -> Int {
  if @end > @start { @end - @start } else { @end - @start + minutes_per_day }
}
