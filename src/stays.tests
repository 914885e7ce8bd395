import random
import time
import ./cases { Case, OnLines, random_case }
import ./model

const hourly = Tariff { hour: 1, offset: 0 }

fn output_for(tariff: Tariff, input: [u8], chunk_size: Int = 1 << 16) -> Output {
  var batch = Batch(tariff), outputs = List<Output>()
  for chunk in input.chunks(chunk_size) { outputs.push(batch.feed(chunk)) }
  outputs.push(batch.finish())

  complaints = outputs.map(output => output.complaints).join("")
  expect batch.has_refused == not complaints.is_empty()
  Output { answers: outputs.map(output => output.answers).join(""), complaints }
}

test "a stay is refused for the first reason that applies" {
  expect parse_stay(each("", "  ", "x", "2025-01-01T00:00Z\t2025-01-01T00:00Z")) fails :missing
  expect parse_stay(each("# note", "2025-01-02T00:00Z 2025-01-01T00:00Z x")) fails :malformed
  expect parse_stay("2025-01-01T00:00Z 2025-01-01T00:59+01:00") fails :reversed
  expect parse_stay("2099-01-01T00:00Z 2000-01-01T00:00Z") fails :reversed
  expect parse_stay("2025-01-01T00:00Z 2026-01-02T00:00-00:01") fails :toolong
}

test "lines are the same wherever the chunks end" {
  stay = " 2025-01-01T00:00+00:00  2025-01-01T01:01+00:00"
  input = "{stay}\r\n\n{stay} \r\n{stay}\r\r\n{stay}"
  expect output_for(hourly, input, each(1..60)) == Output {
    answers: "2 2 0 0\n-\n2 2 0 0\n-\n2 2 0 0\n",
    complaints: "stay 2: missing\nstay 4: malformed\n",
  }
}

test "a last line with no LF keeps its CR, and counts even if it's only spaces" {
  expect output_for(hourly, "2025-01-01T00:00Z 2025-01-01T01:00Z\r").complaints
    == "stay 1: malformed\n"
  expect output_for(hourly, "  ").complaints == "stay 1: missing\n"
  expect output_for(hourly, "") == Output {}
}

test "shortening a line doesn't turn a bad one into a good one" {
  stay = "2025-01-01T00:00+00:00 2025-01-01T01:01+00:00"
  line = each("{stay}\rx\n", "{stay}x\r\n", "{stay} \r x\n", "{stay} \r \n")
  expect output_for(hourly, line, each(1..60)).complaints == "stay 1: malformed\n"
}

test "a long field is still one field" {
  field = "x".repeat(100)
  expect output_for(hourly, "{field}\n{field} \r\n{field} y\n", each(1, 7, 101)).complaints
    == "stay 1: missing\nstay 2: missing\nstay 3: malformed\n"
}

table Piece   | text: Str {
  stay        | "2025-01-01T00:00Z 2025-01-01T05:00+01:00"
  stay_and_lf | "2025-01-01T00:00-01:00 2025-01-03T00:00+01:00\n"
  instant     | "2025-01-02T00:00+01:00"
  space       | " "
  cr          | "\r"
  lf          | "\n"
  junk        | "x"
}

test "each line has one answer, which is the one it gets alone (P5)" (
  pieces: List<Piece>,
  chunk_size: u8,
) {
  input = pieces.map(piece => piece.text).join("")
  lines = input.split('\n').list()
  var expected = ""
  for at, line in lines {
    alone = if at < lines.size - 1 { "{line}\n" } else { "{line}" }
    if alone.is_empty() { continue }
    answer = output_for(hourly, alone).answers
    expect answer.count("\n") == 1 and answer.ends_with("\n")
    expected += answer
  }

  expect output_for(hourly, input, Int(chunk_size) + 1).answers == expected
}

fn written(instant: Int, offset: Int) -> Text {
  local = time.format(Moment.from_seconds((instant + offset) * 60))
  sign = if offset < 0 { "-" } else { "+" }
  "{local[..16]}{sign}{(offset.abs() / 60).zero_pad(2)}:{(offset.abs() % 60).zero_pad(2)}"
}

test "the offsets that a stay is written in don't matter (P6)" (seed: u64) {
  var rng = random.new(seed)
  day = 10_970 + rng.below(36_500)  // Some day from 2000 to 2099.
  Case { tariff, arrival, departure } = random_case(seed, each(OnLines.all), day * 1440)
  quote = model.price(tariff, arrival, departure)
  for _ in 0..5 {
    line = "{written(arrival, rng.below(1681) - 840)} {written(departure, rng.below(1681) - 840)}"
    expect output_for(tariff, line)
      == Output { answers: "{quote.total} {quote.hours} {quote.evenings} {quote.days}\n" }
  }
}
