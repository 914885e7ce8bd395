// Lemmas about reading fields.
part of fields

// In this century, std's calendar is the one in SPEC.md.
proof fn calendars_agree(date: time.Date) {
  require 2000 <= date.year <= 2099
  claim time.epoch_day(date) == forms.day_number(date.year, date.month, date.day)
}
