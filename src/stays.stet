// Answers the lines of standard input, which arrives in chunks that may end anywhere.
part proofs/shortening, proofs/stays

import ./clock { Minute, minutes_per_day }
import ./fields
import ./forms
import ./pricing
import ./replies { Verdict, verdict }
import ./tariff { Tariff }

const max_stay_minutes = 366 * minutes_per_day

// One more than a stay has, which is enough to see that there are too many.
const field_limit = 3

// One more than a TIME has, which is enough to see that a field is too long.
const field_byte_limit = fields.max_time_bytes + 1

// What's kept of a line that hasn't ended yet. It may end in a CR that will be dropped, which takes
// a byte off its last field or removes that field, so each is one more than the limit.
const kept_fields = field_limit + 1
const kept_field_bytes = field_byte_limit + 1

// README.md promises this limit. It has room for each kept field and a space after it.
const max_unfinished_bytes = 100

// Each name is the word in the message.
type Refusal = missing | malformed | reversed | toolong

data Stay { arrival: Minute, departure: Minute } where arrival <= departure

// Input of any length. A claim about every plain List would only cover what fits in memory.
pub spec data Input { bytes: List<u8> }

// Whole lines, for standard output and for standard error.
pub data Output { answers: Text = "", complaints: Text = "" }

// This is all that has to be added to the output for the `earlier` lines, to make that for `all`.
pub spec fn Output.completes(self, tariff: Tariff, earlier: [Verdict], all: [Verdict]) -> Bool {
  replies.answers(tariff, earlier) + @answers == replies.answers(tariff, all)
    and replies.complaints(0, earlier) + @complaints == replies.complaints(0, all)
}

pub type Batch {
  pub readonly tariff: Tariff,
  unfinished_line: List<u8> = [],
  line_number: Int = 0,
  pub readonly has_refused: Bool = false,
}
  claim @unfinished_line.size <= max_unfinished_bytes  // However long the line is.

// The batch is as it should be once it has been fed this input, in chunks of any sizes.
pub spec fn Batch.has_read(self, input: [u8]) -> Bool {
  opaque

  @line_number == judged_so_far(input).size
    and @has_refused == replies.has_refusal(judged_so_far(input))
    and resembles(@unfinished_line, forms.unended(input))
    and not @unfinished_line.has('\n')
}

pub spec fn judged_so_far(input: [u8]) -> [Verdict] { replies.verdicts(forms.ended_lines(input)) }

pub fn Batch.new(take tariff: Tariff) -> Batch {
  claim result.has_read([]) and result.tariff == tariff

  Batch { tariff }
}

// Answers each line that ends in this chunk.
pub fn Batch.feed(edit self, chunk: [u8]) -> Output {
  claim every before: Input {
    if (old self).has_read(before.bytes) {
      @has_read(before.bytes + chunk)
        and result.completes(
          @tariff,
          judged_so_far(before.bytes),
          judged_so_far(before.bytes + chunk),
        )
    }
  } by {
    chunks_join(before.bytes, old @unfinished_line, chunk, @unfinished_line)
    outputs_join(@tariff, judged_so_far(before.bytes), judged_so_far(old @unfinished_line + chunk))
  }

  claim @tariff == old @tariff

  var output = Output {}
  input = replace(edit @unfinished_line, []) + chunk
  var unread = input[..]
  spec var judged: List<Verdict> = []
  while fields.cut_line(unread) is (line, some(rest)) {
    invariant judged + judged_so_far(unread) == judged_so_far(input)
    invariant forms.unended(unread) == forms.unended(input)
    invariant output.answers == replies.answers(@tariff, judged)
    invariant output.complaints == replies.complaints(old @line_number, judged)
    invariant @line_number == old @line_number + judged.size
    invariant @has_refused == (old @has_refused or replies.has_refusal(judged))

    @answer(line, edit output)
    spec judged += [verdict(line)]
    unread = rest
  }

  @unfinished_line = shortened(unread)
  output
}

// Answers the last line, if it had no LF.
pub fn Batch.finish(edit self) -> Output {
  claim every input: Input {
    if (old self).has_read(input.bytes) {
      result.completes(
        @tariff,
        judged_so_far(input.bytes),
        replies.verdicts(forms.lines(input.bytes)),
      ) and @has_refused == replies.has_refusal(replies.verdicts(forms.lines(input.bytes)))
    }
  } by {
    resembling_lines_are_judged_alike(old @unfinished_line, forms.unended(input.bytes))
    last_line_joins(@tariff, input.bytes)
  }

  var output = Output {}
  line = replace(edit @unfinished_line, [])
  if not line.is_empty() { @answer(line, edit output) }
  output
}

// Returns a few bytes that can stand in for the start of a line, so that a line of any length takes
// little memory. Lines that resemble each other get the same answer however they go on, which
// `endings_are_judged_alike` proves.
fn shortened(start: [u8]) -> List<u8> {
  claim resembles(result, start) and (start.has('\n') or not result.has('\n'))
  claim result.size <= max_unfinished_bytes

  proof fields_are_made_of_the_line(start)
  var short = List<u8>()
  for at, field in fields.split(start, kept_fields) {
    invariant forms.fields(short).size == at and is_in_field(short) == (at > 0)
    invariant every i in 0..at {
      agree(forms.fields(short)[i], forms.fields(start)[i], kept_field_bytes)
    }

    invariant short.size <= at * kept_field_bytes + max(at - 1, 0)  // The fields and the spaces.

    kept = field.first_items(kept_field_bytes)
    proof one_more_field(short, kept)
    if at > 0 { short.push(' ') }
    short.extend(kept)
  }

  if start.ends_with(" ") { short.push(' ') }
  short
}

fn Batch.answer(edit self, line: [u8], edit output: Output) {
  claim output.answers == old output.answers + replies.answer(@tariff, verdict(line))
  claim output.complaints == old output.complaints + replies.complaint(@line_number, verdict(line))
  claim @line_number == old @line_number + 1
  claim @has_refused == (old @has_refused or verdict(line) is :refused(_))

  @line_number += 1
  stay = parse_stay(line) catch refusal {
    @has_refused = true
    output.answers.add("-\n")
    output.complaints.add("stay {@line_number}: {refusal.name}\n")
    return
  }

  quote = pricing.price(@tariff, stay.arrival, stay.departure)
  output.answers.add("{quote.total} {quote.hours} {quote.evenings} {quote.days}\n")
}

fn parse_stay(line: [u8]) -> Stay {
  claim if succeeds { verdict(line) == :stay(result.arrival, result.departure) }
  claim if fails refusal { verdict(line) == :refused(refusal.name) }

  times = fields.split(line, field_limit)
  if times.size < 2 { fail Refusal.missing }
  if times.size > 2 { fail Refusal.malformed }

  arrival = fields.parse_time(times[0]) else fail Refusal.malformed
  departure = fields.parse_time(times[1]) else fail Refusal.malformed
  if departure < arrival { fail Refusal.reversed }
  if departure - arrival > max_stay_minutes { fail Refusal.toolong }
  Stay { arrival, departure }
}
