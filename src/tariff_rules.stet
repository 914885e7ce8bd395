// What the lines of a tariff file say, and what can be wrong with them.
//
// Only claims use these definitions. They follow the words of SPEC.md, and share no code or
// constant with the reader that they judge.
import ./calendar { Calendar, Form, Slot, Term }
import ./forms
import ./tariff { Tariff }

// What a line says, taken alone.
pub spec type Entry =
  | skipped
  | missing
  | malformed
  | hour(Int)
  | evening(price: Int, start: Int, end: Int)
  | day(Int)
  | free(Int)
  | offset(Int)
  | change(at: Int, offset: Int)
  | on(days: forms.Days, term: Term, amount: Int?)

pub spec fn entry(line: [u8]) -> Entry {
  opaque

  fields = forms.fields(line)
  if fields.size == 0 or fields[0].get(0) == '#' { return :skipped }
  count = field_count(fields[0]) else return :malformed
  if fields.size < count { return :missing }
  if fields.size > count { return :malformed }
  setting(fields) else :malformed
}

// How many fields a line has, with its keyword.
pub spec fn field_count(keyword: [u8]) -> Int? {
  if keyword == "hour" or keyword == "day" or keyword == "free" or keyword == "offset" { return 2 }
  if keyword == "change" { 3 } else if keyword == "evening" or keyword == "on" { 4 } else { none }
}

// Is none if a field has the wrong form.
pub spec fn setting(fields: [[u8]]) -> Entry? {
  keyword = try fields.get(0)
  first = try fields.get(1)
  if keyword == "hour" { return :hour(try forms.number(first)) }
  if keyword == "day" { return :day(try forms.number(first)) }
  if keyword == "free" { return :free(try forms.number(first)) }
  if keyword == "offset" { return :offset(try forms.offset(first)) }

  second = try fields.get(2)
  if keyword == "change" {
    return :change(try forms.instant(first), try forms.offset(second))
  }

  third = try fields.get(3)
  if keyword == "evening" {
    return :evening(try forms.number(first), try forms.clock(second), try forms.clock(third))
  }

  on_line(first, second, third)
}

// The three fields after `on`.
pub spec fn on_line(when: [u8], what: [u8], amount: [u8]) -> Entry? {
  opaque

  term = try term_named(what)
  if amount == "none" and term is :evening | :day { return :on(try forms.days(when), term, none) }
  :on(try forms.days(when), term, try forms.number(amount))
}

pub spec fn term_named(field: [u8]) -> Term? {
  if field == "hour" { return :hour }
  if field == "evening" { return :evening }
  if field == "day" { :day } else if field == "free" { :free } else { none }
}

pub spec fn entries(lines: [[u8]]) -> [Entry] { lines.map(line => entry(line)) }

pub spec fn hour_lines(all: [Entry]) -> [Entry] { all.filter(each => each is :hour(_)) }
pub spec fn evening_lines(all: [Entry]) -> [Entry] { all.filter(each => each is :evening(_, _, _)) }
pub spec fn day_lines(all: [Entry]) -> [Entry] { all.filter(each => each is :day(_)) }
pub spec fn free_lines(all: [Entry]) -> [Entry] { all.filter(each => each is :free(_)) }
pub spec fn offset_lines(all: [Entry]) -> [Entry] { all.filter(each => each is :offset(_)) }
pub spec fn change_lines(all: [Entry]) -> [Entry] { all.filter(each => each is :change(_, _)) }
pub spec fn on_lines(all: [Entry]) -> [Entry] { all.filter(each => each is :on(_, _, _)) }

pub spec fn has_on_evening(all: [Entry]) -> Bool { all.any(each => each is :on(_, :evening, _)) }

// The PRICE or MINUTES in the `on` line that names this day for this term, in this form. It's none
// if no line does, and `some(none)` if the line says `none`.
pub spec fn written_amount(all: [Entry], term: Term, form: Form, day: Int) -> Int?? {
  decreases all.size

  if (try all.last()) is :on(days, its_term, amount)
      and its_term == term
      and days.form == form
      and days.numbers.has(day) {
    return some(amount)
  }

  written_amount(all[..all.size - 1], term, form, day)
}

// The word for what's wrong with a line that follows the `earlier` ones, or none if it's good.
pub spec fn mistake(earlier: [Entry], line: Entry) -> [u8]? {
  match line {
    :skipped => none
    :missing => "missing"
    :malformed => "malformed"
    :hour(price) => range_or_repeat(1 <= price <= 1_000_000, hour_lines(earlier))
    :evening(price, _, _) => range_or_repeat(1 <= price <= 1_000_000, evening_lines(earlier))
    :day(price) => range_or_repeat(1 <= price <= 1_000_000, day_lines(earlier))
    :free(minutes) => range_or_repeat(0 <= minutes <= 1440, free_lines(earlier))
    :offset(_) => range_or_repeat(true, offset_lines(earlier))
    :change(at, _) => {
      if change_lines(earlier).size >= 400 { return "range" }
      if change_lines(earlier).last() is some(:change(previous, _)) and at <= previous {
        return "order"
      }

      none
    }
    :on(days, term, amount) => {
      least = if term is :day | :free { 0 } else { 1 }
      most = if term is :free { 1440 } else { 1_000_000 }
      if amount is some(number) and not (least <= number <= most) { return "range" }
      if days.numbers.size == 0 or on_lines(earlier).size >= 1000 { return "range" }
      if any day in days.numbers { written_amount(earlier, term, days.form, day) is not none } {
        return "repeated"
      }

      none
    }
  }
}

pub spec fn range_or_repeat(is_in_range: Bool, earlier: [Entry]) -> [u8]? {
  if not is_in_range { "range" } else if earlier.size > 0 { "repeated" } else { none }
}

pub spec fn are_good(all: [Entry]) -> Bool {
  decreases all.size

  last = all.last() else return true
  are_good(all[..all.size - 1]) and mistake(all[..all.size - 1], last) is none
}

// The first bad line has this number, counting from 1, and this word.
pub spec fn is_first_mistake(all: [Entry], number: Int, word: [u8]) -> Bool {
  1 <= number <= all.size
    and are_good(all[..number - 1])
    and mistake(all[..number - 1], all[number - 1]) == word
}

// The calendar has just the prices and free minutes that the `on` lines set.
pub spec fn fill(all: [Entry], calendar: Calendar) -> Bool {
  opaque

  every term: Term {
    every slot: Slot {
      calendar.by_term[Int(term)].get(slot) == written_amount(all, term, slot.form, slot.number)
    }
  }
}

// The file has no mistake, and the tariff has just what its lines say.
pub spec fn spells(text: [u8], tariff: Tariff) -> Bool {
  all = entries(forms.lines(text))
  are_good(all)
    and hour_lines(all) == [:hour(tariff.hour)]
    and evening_lines(all)
      == (if tariff.evening is some(e) { [:evening(e.price, e.start, e.end)] } else { [] })
    and day_lines(all) == (if tariff.day is some(price) { [:day(price)] } else { [] })
    and (free_lines(all) == [:free(tariff.free)]
      or (free_lines(all).size == 0 and tariff.free == 0))
    and offset_lines(all) == [:offset(tariff.offset)]
    and change_lines(all) == tariff.changes.map(change => Entry.change(change.at, change.offset))
    and fill(all, tariff.calendar)
    and (evening_lines(all).size > 0 or not has_on_evening(all))
}
