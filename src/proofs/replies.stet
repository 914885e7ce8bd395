// Lemmas that count lines.
part of replies

proof fn count_lines(input: [u8]) {
  decreases input.size
  claim forms.ended_lines(input).size == input.count_of('\n')
  claim (forms.unended(input).size > 0) == (input.size > 0 and input[input.size - 1] != '\n')

  if input.cut('\n') is (_, some(rest)) { count_lines(rest) }
}

proof fn numbers_have_no_lf(number: Int) { claim signed_decimal(number).count_of('\n') == 0 }

proof fn count_answers(tariff: Tariff, judged: [Verdict]) {
  decreases judged.size
  claim answers(tariff, judged).count_of('\n') == judged.size

  if judged.last() is some(last) {
    count_answers(tariff, judged[..judged.size - 1])

    // None of the four numbers has an LF in it.
    if last is :stay(arrival, departure) {
      tally = charge(tariff, arrival, departure)
      numbers_have_no_lf(tally.total)
      numbers_have_no_lf(tally.hours)
      numbers_have_no_lf(tally.evenings)
      numbers_have_no_lf(tally.days)
    }

    prove answer(tariff, last).count_of('\n') == 1
  }
}
