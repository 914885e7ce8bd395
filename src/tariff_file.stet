// Reads the text of a tariff file.
part proofs/tariff_file

import ./calendar { Amount, Calendar, Term, is_allowed }
import ./clock { Change, Changes, Offset }
import ./fields
import ./forms
import ./tariff { Evening, FreeMinutes, Price, Tariff }
import ./tariff_rules as rules { Entry }

const max_changes = 400
const max_on_lines = 1000

// One more than the longest line has, which is enough to see that there are too many.
const field_limit = 5

// What can be wrong with a line. Each name is the word in the message.
pub type Mistake = malformed | missing | range | repeated | order

pub type Invalid = line(Int, Mistake) | no_hour | no_offset | no_evening

pub fn Invalid.message(self) -> Text {
  match self {
    :line(number, mistake) => "tariff {number}: {mistake.name}"
    :no_hour => "tariff: missing hour"
    :no_offset => "tariff: missing offset"
    :no_evening => "tariff: missing evening"
  }
}

table Keyword | value_count: Int {
  hour        | 1
  evening     | 3
  day         | 1
  free        | 1
  offset      | 1
  change      | 2
  on          | 3
}

type OnLineCount = Int where 0 <= it <= max_on_lines

// What the lines so far have said.
type Draft {
  hour: Price? = none,
  evening: Evening? = none,
  day: Price? = none,
  free: FreeMinutes? = none,
  offset: Offset? = none,
  changes: Changes = [],
  calendar: Calendar = Calendar(),
  on_line_count: OnLineCount = 0,
  needs_evening: Bool = false,
}

pub fn parse(text: [u8]) -> Tariff {
  spec all = rules.entries(forms.lines(text))
  claim if succeeds { rules.spells(text, result) }

  // A file is only refused for what SPEC.md says, so a good one is always read.
  claim if fails invalid {
    match invalid {
      :line(number, mistake) => rules.is_first_mistake(all, number, mistake.name)
      :no_hour => rules.are_good(all) and rules.hour_lines(all).size == 0
      :no_offset =>
        rules.are_good(all) and rules.hour_lines(all).size > 0 and rules.offset_lines(all).size == 0
      :no_evening => rules.are_good(all)
        and rules.hour_lines(all).size > 0
        and rules.offset_lines(all).size > 0
        and rules.evening_lines(all).size == 0
        and rules.has_on_evening(all)
    }
  }

  var draft = Draft {}, unread = text, line_number = 0
  while not unread.is_empty() {
    invariant 0 <= line_number <= all.size
      and all[line_number..] == rules.entries(forms.lines(unread))
    invariant rules.are_good(all[..line_number]) and draft.records(all[..line_number])

    (line, rest) = fields.cut_line(unread)
    line_number += 1
    prove line_number <= all.size and all[line_number - 1] == rules.entry(line)
    prove all[..line_number] == all[..line_number - 1] + [rules.entry(line)]
    draft.add_line(line, proof_only(all[..line_number - 1])) catch mistake {
      fail Invalid.line(line_number, mistake)
    }

    unread = rest else break
  }

  hour = draft.hour else fail Invalid.no_hour
  offset = draft.offset else fail Invalid.no_offset
  if draft.needs_evening and draft.evening is none { fail Invalid.no_evening }
  Tariff {
    hour,
    evening: draft.evening,
    day: draft.day,
    free: draft.free else 0,
    offset,
    changes: draft.changes,
    calendar: draft.calendar,
  }
}

// The first mistake that applies is reported, so every field's form is checked before any range,
// and ranges before repeats and order.
fn Draft.add_line(edit self, line: [u8], earlier: ProofOnly<List<Entry>>) {
  proved require @records(earlier)
  spec entry = rules.entry(line)
  claim if succeeds {
    rules.mistake(earlier, entry) is none and @records(earlier + [entry])
  }

  claim if fails mistake { rules.mistake(earlier, entry) == mistake.name }

  words = fields.split(line, field_limit)
  if words.is_empty() or words[0].starts_with("#") { return }

  keyword = well_formed(Keyword.from_name(well_formed(words[0].utf8())))
  values = words[1..]
  if values.size < keyword.value_count { fail Mistake.missing }
  if values.size > keyword.value_count { fail Mistake.malformed }

  // Without these two steps, the proof takes most of a minute.
  prove words == forms.fields(line) and entry == (rules.setting(words) else :malformed)
  prove entry is :on(_, _, _) or rules.fill(earlier + [entry], @calendar)

  match keyword {
    :hour => set_once(edit @hour, parse_price(values[0]))
    :day => set_once(edit @day, parse_price(values[0]))
    :offset => set_once(edit @offset, well_formed(fields.parse_offset(values[0])))
    :free => set_once(edit @free, parse_minutes(values[0]))
    :evening => {
      start = well_formed(fields.parse_clock(values[1]))
      end = well_formed(fields.parse_clock(values[2]))
      set_once(edit @evening, Evening { price: parse_price(values[0]), start, end })
    }
    :change => {
      at = well_formed(fields.parse_time(values[0]))
      offset = well_formed(fields.parse_offset(values[1]))
      if @changes.size == max_changes { fail Mistake.range }
      if @changes.last() is some(last) and at <= last.at { fail Mistake.order }
      @changes.push(Change { at, offset })
    }
    :on => @add_on_line(values, earlier, proof_only(entry))
  }
}

fn Draft.add_on_line(
  edit self,
  values: [[u8]],
  earlier: ProofOnly<List<Entry>>,
  entry: ProofOnly<Entry>,
) {
  proved require @records(earlier) and values.size == 3
  proved require entry == (rules.on_line(values[0], values[1], values[2]) else :malformed)
  claim if succeeds {
    rules.mistake(earlier, entry) is none and @records(earlier + [entry])
  }

  claim if fails mistake { rules.mistake(earlier, entry) == mistake.name }

  days = well_formed(fields.parse_days(values[0]))
  term = well_formed(Term.from_name(well_formed(values[1].utf8())))
  amount = parse_amount(term, values[2])
  if days.numbers.is_empty() or @on_line_count == max_on_lines { fail Mistake.range }
  if @calendar.has_any(term, days) { fail Mistake.repeated }
  @calendar.set(term, days, amount)
  @on_line_count += 1
  if term is :evening { @needs_evening = true }
}

fn parse_price(field: [u8]) -> Price {
  Price.of(well_formed(fields.parse_number(field))) else fail Mistake.range
}

fn parse_minutes(field: [u8]) -> FreeMinutes {
  FreeMinutes.of(well_formed(fields.parse_number(field))) else fail Mistake.range
}

// Returns none for a ticket that isn't sold.
fn parse_amount(term: Term, field: [u8]) -> Amount? {
  if field == "none" and is_allowed(term, none) { return none }
  amount = Amount.of(well_formed(fields.parse_number(field))) else fail Mistake.range
  if not is_allowed(term, amount) { fail Mistake.range }
  amount
}

fn well_formed<T>(take parsed: T?) -> T { parsed else fail Mistake.malformed }

fn set_once<T>(edit setting: T?, take value: T) {
  if setting is not none { fail Mistake.repeated }
  setting = value
}
