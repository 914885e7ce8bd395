// Lemmas about the site's clock.
part of clock

// Exactly `made` of the changes are at or before this minute.
spec fn has_made(changes: [Change], made: Int, minute: Int) -> Bool {
  0 <= made <= changes.size
    and (made == 0 or changes[made - 1].at <= minute)
    and (made == changes.size or minute < changes[made].at)
}

// The high reading, if `highest` is the greatest reading since `made` of the changes were made.
spec fn high_after(offset: Offset, changes: Changes, made: Int, highest: Int) -> Int {
  require 0 <= made <= changes.size

  if made == 0 {
    highest
  } else {
    max(highest, high(offset, changes, changes[made - 1].at - 1))
  }
}

proof fn reading_between_changes(offset: Offset, changes: Changes, made: Int, minute: Int) {
  require has_made(changes, made, minute)
  decreases changes.size
  claim reading(offset, changes, minute)
    == minute + if made == 0 { offset } else { changes[made - 1].offset }

  if made < changes.size {
    reading_between_changes(offset, changes[..changes.size - 1], made, minute)
  }
}

proof fn high_between_changes(offset: Offset, changes: Changes, made: Int, minute: Int) {
  require has_made(changes, made, minute)
  decreases if made == 0 { 0 } else { minute - changes[made - 1].at }
  claim reading(offset, changes, minute)
    == minute + if made == 0 { offset } else { changes[made - 1].offset }
  claim high(offset, changes, minute)
    == high_after(offset, changes, made, reading(offset, changes, minute))

  if made > 0 {
    if changes[made - 1].at < minute { high_between_changes(offset, changes, made, minute - 1) }
  }
}

// The high reading never runs backwards.
pub proof fn high_never_falls(offset: Offset, changes: Changes, earlier: Int, later: Int) {
  require earlier <= later
  decreases later - earlier
  claim high(offset, changes, earlier) <= high(offset, changes, later)

  if earlier < later {
    high_never_falls(offset, changes, earlier, later - 1)
    if changes.is_empty() or later < changes[0].at {
      reading_between_changes(offset, changes, 0, later - 1)
    }
  }
}
