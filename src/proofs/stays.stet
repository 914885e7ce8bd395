// Why it doesn't matter where the chunks end.
part of stays

proof fn lines_join(before: [u8], chunk: [u8]) {
  decreases before.size
  claim forms.ended_lines(before + chunk)
    == forms.ended_lines(before) + forms.ended_lines(forms.unended(before) + chunk)
  claim forms.unended(before + chunk) == forms.unended(forms.unended(before) + chunk)

  if before.cut('\n') is (line, some(rest)) {
    prove (before + chunk).cut('\n') == (line, some(rest + chunk))
    lines_join(rest, chunk)
  }
}

proof fn resembling_starts(kept: [u8], whole: [u8], chunk: [u8]) {
  require resembles(kept, whole) and not kept.has('\n') and not whole.has('\n')
  claim judged_so_far(kept + chunk) == judged_so_far(whole + chunk)
  claim resembles(forms.unended(kept + chunk), forms.unended(whole + chunk))

  (line, rest) = chunk.cut('\n')
  prove (kept + chunk).cut('\n') == (kept + line, rest)
  prove (whole + chunk).cut('\n') == (whole + line, rest)
  resembles_after(kept, whole, line)
  endings_are_judged_alike(kept, whole, line)
}

proof fn chunks_join(before: [u8], kept: [u8], chunk: [u8], kept_next: [u8]) {
  require resembles(kept, forms.unended(before)) and not kept.has('\n')
  require resembles(kept_next, forms.unended(kept + chunk))
  claim judged_so_far(before + chunk) == judged_so_far(before) + judged_so_far(kept + chunk)
  claim resembles(kept_next, forms.unended(before + chunk))

  lines_join(before, chunk)
  resembling_starts(kept, forms.unended(before), chunk)
}

proof fn outputs_join(tariff: Tariff, earlier: [Verdict], later: [Verdict]) {
  decreases later.size
  claim replies.answers(tariff, earlier + later)
    == replies.answers(tariff, earlier) + replies.answers(tariff, later)
  claim replies.complaints(0, earlier + later)
    == replies.complaints(0, earlier) + replies.complaints(earlier.size, later)
  claim replies.has_refusal(earlier + later)
    == (replies.has_refusal(earlier) or replies.has_refusal(later))

  if later.size > 0 { outputs_join(tariff, earlier, later[..later.size - 1]) }
}

proof fn last_line_joins(tariff: Tariff, input: [u8]) {
  spec earlier = judged_so_far(input)
  spec all = replies.verdicts(forms.lines(input))
  spec last = verdict(forms.unended(input))
  claim if forms.unended(input).size == 0 {
    all == earlier
  } else {
    replies.answers(tariff, all) == replies.answers(tariff, earlier) + replies.answer(tariff, last)
      and replies.complaints(0, all)
        == replies.complaints(0, earlier) + replies.complaint(earlier.size + 1, last)
      and replies.has_refusal(all) == (replies.has_refusal(earlier) or last is :refused(_))
  }

  if forms.unended(input).size > 0 { prove all == earlier + [last] }
}
