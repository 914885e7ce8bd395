// What's printed for the lines of standard input.
//
// Only claims use these definitions. They follow the words of SPEC.md, and share no code or
// constant with the program that they judge.
part proofs/replies

import ./forms
import ./tariff { Tariff }
import ./tickets { Tally }

// A stay's arrival and departure, or else the word that it's refused with.
pub spec type Verdict = stay(Int, Int) | refused(List<u8>)

pub spec fn verdict(line: [u8]) -> Verdict {
  fields = forms.fields(line)
  if fields.size < 2 { return :refused("missing") }
  if fields.size > 2 { return :refused("malformed") }
  arrival = forms.instant(fields[0]) else return :refused("malformed")
  departure = forms.instant(fields[1]) else return :refused("malformed")
  if departure < arrival { return :refused("reversed") }
  if departure - arrival > 527_040 { return :refused("toolong") }
  :stay(arrival, departure)
}

// R8, R9 and R18. `pricing.price` claims that its quote is both `best` and the cheapest cover.
pub spec fn charge(tariff: Tariff, arrival: Int, departure: Int) -> Tally {
  if tickets.needs_no_ticket(tariff, arrival, departure) {
    Tally {}
  } else {
    tickets.best(tariff, arrival, departure)
  }
}

// The line on standard output.
pub spec fn answer(tariff: Tariff, judged: Verdict) -> [u8] {
  :stay(arrival, departure) = judged else return "-\n"
  tally = charge(tariff, arrival, departure)
  signed_decimal(tally.total)
    + " "
    + signed_decimal(tally.hours)
    + " "
    + signed_decimal(tally.evenings)
    + " "
    + signed_decimal(tally.days)
    + "\n"
}

// The line on standard error, if any.
pub spec fn complaint(line_number: Int, judged: Verdict) -> [u8] {
  :refused(word) = judged else return ""
  "stay " + signed_decimal(line_number) + ": " + word + "\n"
}

pub spec fn verdicts(lines: [[u8]]) -> [Verdict] { lines.map(line => verdict(line)) }

// P5 and R11: an answer for each line, in order, which depends only on that line and the tariff.
pub spec fn answers(tariff: Tariff, judged: [Verdict]) -> [u8] {
  judged.flat_map(each => answer(tariff, each))
}

// The complaints about these lines, when `earlier` lines came before them.
pub spec fn complaints(earlier: Int, judged: [Verdict]) -> [u8] {
  decreases judged.size

  last = judged.last() else return ""
  complaints(earlier, judged[..judged.size - 1]) + complaint(earlier + judged.size, last)
}

pub spec fn has_refusal(judged: [Verdict]) -> Bool { judged.any(each => each is :refused(_)) }

// P5, counted in bytes and not by `forms.lines`: no line is lost, or answered twice.
pub proof fn as_many_answers_as_lines(tariff: Tariff, input: [u8]) {
  spec lacks_last_lf = input.size > 0 and input[input.size - 1] != '\n'
  claim answers(tariff, verdicts(forms.lines(input))).count_of('\n')
    == input.count_of('\n') + if lacks_last_lf { 1 } else { 0 }

  count_lines(input)
  count_answers(tariff, verdicts(forms.lines(input)))
}
