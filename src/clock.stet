// The site's clock: what it reads at each minute, as its offset changes (R3).
//
// A minute is an instant, counted from 1970-01-01T00:00Z. A reading is a minute plus an offset.

pub const minutes_per_hour = 60
pub const minutes_per_day = 1440
pub const max_offset = 14 * minutes_per_hour

// Minutes ahead of UTC.
pub type Offset = Int where -max_offset <= it <= max_offset

// Minutes after midnight.
pub type TimeOfDay = Int where 0 <= it < minutes_per_day

// From the minute `at`, inclusive, the site's offset is `offset`.
pub data Change { at: Int, offset: Offset }

pub type Changes = List<Change> where every i in 1..it.size { it[i - 1].at < it[i].at }

// Returns the high reading: the greatest reading of any minute at or before `minute`.
pub fn high_reading(offset: Offset, changes: Changes, minute: Int) -> Int {
  var made = count_made_by(changes, minute)
  var high = minute + offset_after(offset, changes, made)

  // A reading can only peak just before a change. Those further back can't beat `high` once even
  // the largest offset wouldn't lift them above it.
  while made > 0 and changes[made - 1].at + max_offset > high {
    made -= 1
    high = max(high, changes[made].at - 1 + offset_after(offset, changes, made))
  }

  high
}

// Returns the first minute from `start` on whose reading is at least `target`.
pub fn first_minute_reading(offset: Offset, changes: Changes, start: Int, target: Int) -> Int {
  var made = count_made_by(changes, start), since = start
  loop {
    minute = max(since, target - offset_after(offset, changes, made))
    if made == changes.size or minute < changes[made].at { return minute }
    since = changes[made].at
    made += 1
  }
}

// Returns how many of the changes have been made at or before `minute`.
fn count_made_by(changes: Changes, minute: Int) -> Int {
  changes.partition_point(change => change.at <= minute)
}

// Returns the site's offset once `made` of the changes have been made.
fn offset_after(offset: Offset, changes: [Change], made: Int) -> Offset {
  if made == 0 { offset } else { changes[made - 1].offset }
}
