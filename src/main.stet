// parking TARIFF < STAYS
//
// Prices each stay on standard input by the tariff in the named file.
must only panic explicitly

import io
import ./forms
import ./replies
import ./source { Source }
import ./stays { judged_so_far }
import ./tariff { Tariff }
import ./tariff_file
import ./tariff_rules { spells }

const max_tariff_bytes = 1_048_576

// What ends a run with exit code 2.
type Failure = usage | unreadable | too_large | invalid(tariff_file.Invalid) | input | output

fn Failure.message(self) -> Text {
  match self {
    :usage => "usage"
    :unreadable => "unreadable"
    :too_large => "too large"
    :invalid(invalid) => invalid.message()
    :input => "input"
    :output => "output"
  }
}

fn main() -> u8 {
  // No stay is read or charged until a tariff with no mistake in it has been read.
  claim before Source.open() { read_tariff returned _ }
  claim before io.write_stdout(_) { read_tariff returned _ }

  // The other claims only see these calls, so nothing reads or prints in any other way.
  claim never uses Stdin except [Source.open, Source.next, io.Reader.read_all]
  claim never uses Stdout except [io.write_stdout]
  claim never uses Console except [io.write_stdout]
  claim never uses files except [read_tariff, Source.open, Source.next]

  // A second Source would miss what the first had buffered, or start the file again.
  claim Source.open.calls.size <= 1

  // No answer depends on the time, on chance or on the environment.
  claim never uses Clock
  claim never uses Random
  claim never uses Env except [Env.args]

  // Unless the run fails, every line is answered by that tariff.
  claim if run failed _ {
    result == 2
  } else {
    any read_tariff(_) returned tariff { has_answered(tariff, result) }
  }

  exit_code = run() catch failure {
    io.print_error(failure.message())
    return 2
  }

  prove any read_tariff(_) returned tariff { has_answered(tariff, exit_code) }
  exit_code
}

fn run() -> u8 {
  claim if succeeds {
    any read_tariff(_) returned tariff { has_answered(tariff, result) }
  }

  claim before read_tariff(_) {
    any Env.args() returned args { args.size == 1 }
  }

  // Only the arguments, the tariff or a stream can stop a run.
  claim if fails failure {
    (failure is :usage and any Env.args() returned args { args.size != 1 })
      or (any read_tariff(_) failed cause { cause == failure })
      or any answer_stays(_) failed cause { cause == failure }
  }

  // The spec has no options, so even `--help` is a path.
  [path] = Env.args() else fail Failure.usage
  answer_stays(read_tariff("{path}"))
}

// All that has been read from standard input so far.
spec fn received() -> [u8] {
  Source.next.calls.flat_map(call => (call.result else none) else [])
}

// Standard input was read to its end, and standard output has the answers to its lines and nothing
// else. The exit code says whether any was refused.
spec fn has_answered(tariff: Tariff, exit_code: Int) -> Bool {
  judged = replies.verdicts(forms.lines(received()))
  (last Source.next returned none)
    and io.printed() == replies.answers(tariff, judged)
    and exit_code == if replies.has_refusal(judged) { 1 } else { 0 }
}

// Returns the exit code.
fn answer_stays(tariff: Tariff) -> u8 {
  claim if succeeds { has_answered(tariff, result) }
  claim Source.open.calls.size == 1

  // It only fails if a stream does, and says which.
  claim if fails { fails :input or fails :output }
  claim (fails :input) == ((Source.open failed _) or (Source.next failed _))
  claim (fails :output) == (io.write_stdout failed _)

  // If standard input fails, each whole line has been answered, and a part of one hasn't.
  claim if fails :input {
    io.printed() == replies.answers(tariff, judged_so_far(received()))
  }

  var input = Source.open() catch _ { fail Failure.input }
  var batch = stays.Batch(tariff)
  while (input.next() catch _ { fail Failure.input }) is some(chunk) {
    invariant batch.tariff == tariff and batch.has_read(received())
    invariant io.printed() == replies.answers(tariff, judged_so_far(received()))

    print(batch.feed(chunk))
  }

  print(batch.finish())
  if batch.has_refused { 1 } else { 0 }
}

// The tariff file couldn't be opened or read, and its size was or wasn't the reason.
spec fn has_read_failed(is_too_large: Bool) -> Bool {
  (any io.reader(_) failed e { (e.reason is :too_large) == is_too_large })
    or any io.Reader.read_all(_, _) failed e { (e.reason is :too_large) == is_too_large }
}

fn read_tariff(path: Path) -> Tariff {
  claim if succeeds {
    any io.Reader.read_all(_, _) returned text { text.size <= 1_048_576 and spells(text, result) }
  }

  // The file is read up to the limit in SPEC.md, and is only turned down for one of its reasons.
  claim before io.reader(opened) { opened == path }
  claim before io.Reader.read_all(_, limit) { limit == 1_048_576 }
  claim before tariff_file.parse(text) { io.Reader.read_all returned text }
  claim if fails failure {
    match failure {
      :too_large => has_read_failed(is_too_large: true)
      :unreadable => has_read_failed(is_too_large: false)
      :invalid(invalid) => any tariff_file.parse(_) failed found { found == invalid }
      else => false
    }
  }

  text = (io.reader(path).read_all(max_tariff_bytes)) catch e {
    fail if e.reason is :too_large { Failure.too_large } else { Failure.unreadable }
  }

  tariff_file.parse(text) catch invalid { fail Failure.invalid(invalid) }
}

fn print(output: stays.Output) {
  // Each complaint ends with an LF, and `print_error` adds one, which would make a blank line.
  if not output.complaints.is_empty() { io.print_error(output.complaints.trim_suffix("\n")) }
  if not output.answers.is_empty() {
    io.write_stdout(output.answers) catch _ { fail Failure.output }
  }
}
