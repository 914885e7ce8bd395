// The site's clock: what it reads at each minute, as its offset changes (R3).
//
// A minute is an instant, counted from 1970-01-01T00:00Z. A reading is a minute plus an offset.
part proofs/clock

pub const minutes_per_hour = 60
pub const minutes_per_day = 1440
pub const max_offset = 14 * minutes_per_hour

// Two million years either side of 1970, which leaves room in an Int for any price.
pub const max_minute = 1 << 40
pub type Minute = Int where -max_minute <= it <= max_minute

// Up to a day before a Minute. An hour ticket may start before the stay does, and R18 looks back.
pub type EarlyMinute = Int where -max_minute - minutes_per_day <= it <= max_minute

// Minutes ahead of UTC.
pub type Offset = Int where -max_offset <= it <= max_offset

// Minutes after midnight.
pub type TimeOfDay = Int where 0 <= it < minutes_per_day

// From the minute `at`, inclusive, the site's offset is `offset`.
pub data Change { at: Int, offset: Offset }

pub type Changes = List<Change> where every i in 1..it.size { it[i - 1].at < it[i].at }

// The reading at a minute, by the last change at or before it.
pub spec fn reading(offset: Offset, changes: [Change], minute: Int) -> Int {
  claim minute - max_offset <= result <= minute + max_offset

  last = changes.last() else return minute + offset
  if last.at <= minute { return minute + last.offset }
  reading(offset, changes[..changes.size - 1], minute)
}

// H in SPEC.md, worked out a minute at a time. Before the first change, readings only rise.
pub spec fn high(offset: Offset, changes: Changes, minute: Int) -> Int {
  decreases if changes.is_empty() { 0 } else { max(minute - changes[0].at + 1, 0) }
  claim reading(offset, changes, minute) <= result <= minute + max_offset

  now = reading(offset, changes, minute)
  if changes.is_empty() or minute < changes[0].at { return now }
  max(now, high(offset, changes, minute - 1))
}

// Returns the high reading: the greatest reading of any minute at or before `minute`.
pub fn high_reading(offset: Offset, changes: Changes, minute: EarlyMinute) -> Int {
  // P3: no minute so far has a greater reading, and one of them has this one.
  claim every earlier: Int {
    if earlier <= minute { reading(offset, changes, earlier) <= result }
  } by {
    high_never_falls(offset, changes, earlier, minute)
  }

  claim any earlier: Int {
    earlier <= minute and reading(offset, changes, earlier) == result
  }

  claim result == high(offset, changes, minute)
  claim never panics
  claim terminates

  var made = count_made_by(changes, minute)
  var highest = minute + offset_after(offset, changes, made)
  proof high_between_changes(offset, changes, made, minute)

  // A reading can only peak just before a change. Those further back can't beat `highest` once even
  // the largest offset wouldn't lift them above it.
  while made > 0 and changes[made - 1].at + max_offset > highest {
    invariant high(offset, changes, minute) == high_after(offset, changes, made, highest)

    made -= 1
    last_minute = changes[made].at - 1
    proof high_between_changes(offset, changes, made, last_minute)
    highest = max(highest, last_minute + offset_after(offset, changes, made))
  }

  highest
}

// Returns the first minute from `start` on whose reading is at least `target`.
pub fn first_minute_reading(
  offset: Offset,
  changes: Changes,
  start: EarlyMinute,
  target: Int,
) -> Int {
  require -2 * max_minute <= target <= 2 * max_minute
  claim start <= result and reading(offset, changes, result) >= target
  claim every minute in start..result { reading(offset, changes, minute) < target }
  claim terminates

  var made = count_made_by(changes, start), since: Int = start
  loop {
    invariant start <= since and has_made(changes, made, since)
    invariant every minute in start..since { reading(offset, changes, minute) < target }
    decreases changes.size - made

    prove every minute: Int {
      if has_made(changes, made, minute) {
        reading(offset, changes, minute) == minute + offset_after(offset, changes, made)
      }
    } by {
      reading_between_changes(offset, changes, made, minute)
    }

    first = max(since, target - offset_after(offset, changes, made))
    if made == changes.size or first < changes[made].at { return first }
    since = changes[made].at
    made += 1
  }
}

// Returns the number of the day that a reading falls in. Day 0 is 1970-01-01.
pub inline fn day_of_reading(reading: Int) -> Int { reading.floor_div(minutes_per_day) }

// Returns the reading at which the next day begins.
pub inline fn midnight_after(day: Int) -> Int { (day + 1) * minutes_per_day }

// Returns how many of the changes have been made at or before `minute`.
fn count_made_by(changes: Changes, minute: Int) -> Int {
  claim has_made(changes, result, minute)

  changes.partition_point(change => change.at <= minute)
}

// Returns the site's offset once `made` of the changes have been made.
fn offset_after(offset: Offset, changes: [Change], made: Int) -> Offset {
  require 0 <= made <= changes.size

  if made == 0 { offset } else { changes[made - 1].offset }
}
