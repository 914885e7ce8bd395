// parking TARIFF < STAYS
//
// Prices each stay on standard input by the tariff in the named file.
must only panic explicitly

import io
import ./stays
import ./tariff { Tariff }
import ./tariff_file

const max_tariff_bytes = 1_048_576

// What ends a run with exit code 2.
type Failure = usage | unreadable | too_large | invalid(tariff_file.Invalid) | input | output

fn Failure.message(self) -> Text {
  match self {
    :usage => "usage"
    :unreadable => "unreadable"
    :too_large => "too large"
    :invalid(invalid) => invalid.message()
    :input => "input"
    :output => "output"
  }
}

fn main() -> u8 {
  run() catch failure {
    io.print_error(failure.message())
    2
  }
}

fn run() -> u8 {
  // The spec has no options, so even `--help` is a path.
  [path] = Env.args() else fail Failure.usage
  var batch = stays.Batch(read_tariff("{path}"))
  while (io.read_stdin_chunk() catch _ { fail Failure.input }) is some(chunk) {
    print(batch.feed(chunk))
  }

  print(batch.finish())
  if batch.has_refused { 1 } else { 0 }
}

fn read_tariff(path: Path) -> Tariff {
  text = (io.reader(path).read_all(max_tariff_bytes)) catch e {
    fail if e.reason is :too_large { Failure.too_large } else { Failure.unreadable }
  }

  tariff_file.parse(text) catch invalid { fail Failure.invalid(invalid) }
}

fn print(output: stays.Output) {
  if not output.complaints.is_empty() { io.print_error(output.complaints.trim_suffix("\n")) }
  if not output.answers.is_empty() {
    io.write_stdout(output.answers) catch _ { fail Failure.output }
  }
}
