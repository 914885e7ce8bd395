// Random tariffs and stays. Prices are small and times are often round, so that ties and exact fits
// are common.
import random { Rng }
import ./calendar { Days, Form, Term }
import ./clock { Change, day_of_reading }
import ./model
import ./tariff { Evening, Tariff }

pub data Case { tariff: Tariff, arrival: Int, departure: Int }

// What a tariff's `on` lines may set. The program takes shortcuts for whatever they leave alone, so
// each sort needs trying.
pub type OnLines = absent | prices | prices_and_free_minutes

// Makes a stay of up to four days that begins near the minute `around`, among wild clock changes.
pub fn random_case(seed: u64, on_lines: OnLines, around: Int = 0) -> Case {
  var rng = random.new(seed)
  step = [1, 1, 20, 60][rng.below(4)]
  tariff = plain_tariff(edit rng, step, around)
  arrival = around - 1440 + multiple_below(edit rng, step, 2880)
  length = multiple_below(edit rng, step, [180, 1440, 5760][rng.below(3)])
  var case = Case { tariff, arrival, departure: arrival + length }
  if on_lines is :absent { return case }

  // `on` lines take effect at midnight, so half of their stays are short and begin close to one.
  if rng.below(2) == 0 { case.move_near_midnight(edit rng) }
  case.vary_prices(edit rng, around)
  if on_lines is :prices_and_free_minutes { case.vary_free_minutes(edit rng, around) }
  case
}

// Its times and offsets are multiples of `step`.
fn plain_tariff(edit rng: Rng, step: Int, around: Int) -> Tariff {
  hour = 1 + rng.below(4)
  evening = Evening {
    price: 1 + rng.below(hour * [2, 14][rng.below(2)]),
    start: multiple_below(edit rng, step, 1440),
    end: multiple_below(edit rng, step, 1440),
  }

  var changes = List<Change>(), at = around - 1440
  gap = [120, 1800][rng.below(2)]
  for _ in 0..rng.below(12) {
    at += step + multiple_below(edit rng, step, gap)
    changes.push(Change { at, offset: random_offset(edit rng, step) })
  }

  Tariff {
    hour,
    evening: if rng.below(5) > 0 { evening } else { none },
    day: if rng.below(5) > 0 { 1 + rng.below(hour * [2, 28][rng.below(2)]) } else { none },
    free: [0, 0, 10, 1440][rng.below(4)],
    offset: random_offset(edit rng, step),
    changes,
  }
}

fn Case.move_near_midnight(edit self, edit rng: Rng) {
  days = model.high_readings(@tariff, @arrival, @arrival + 3200).map(high => day_of_reading(high))
  midnight = days.find_where(day => day != days[0]) else panic("a day ends")
  @arrival += midnight - 70 + rng.below(140)
  @departure = @arrival + rng.below(200)
}

fn Case.vary_prices(edit self, edit rng: Rng, around: Int) {
  for _ in 0..rng.below(25) {
    term = [Term.hour, :evening, :day][rng.below(3)]
    @tariff.calendar.set(term, random_day(edit rng, around, 8), random_price(edit rng, term))
  }
}

fn Case.vary_free_minutes(edit self, edit rng: Rng, around: Int) {
  for _ in 0..rng.below(12) {
    near_fit = (@departure - @arrival - 5 + rng.below(80)).clamp(0, 1440)
    minutes = [0, 1440, rng.below(1441), near_fit][rng.below(4)]
    @tariff.calendar.set(:free, random_day(edit rng, around, 6), minutes)
  }
}

// Names a weekday, or one of the `count` days that begin two days before the minute `around`.
fn random_day(edit rng: Rng, around: Int, count: Int) -> Days {
  form = Form.all[rng.below(3)]
  if form is :weekdays { return Days { form, numbers: [rng.below(7)] } }
  Days { form, numbers: [day_of_reading(around) - 2 + rng.below(count)] }
}

fn random_price(edit rng: Rng, term: Term) -> Int? {
  if term is :hour { return 1 + rng.below(8) }
  if rng.below(5) == 0 { return none }
  if term is :day and rng.below(4) == 0 { return 0 }
  1 + rng.below([8, 70][rng.below(2)])
}

fn random_offset(edit rng: Rng, step: Int) -> Int {
  multiple_below(edit rng, step, 1680 + step) - 840
}

fn multiple_below(edit rng: Rng, step: Int, limit: Int) -> Int { rng.below(limit / step) * step }
