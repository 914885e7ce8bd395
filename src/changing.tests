// Another program changes the file of stays, at any point in a run of the real main (R16).
import io
import sim
import system { FakeEnv }
import server/scenarios { CommandResult, main_host, run_command, start_command }
import ./main as parking

// Standard input as it is after `< stays`.
type StaysFile {}

StaysFile is Stdin {
  fn open_file(self) -> Stdin.open_file {
    :ok((io.open("stays") catch e { return :failed(e.reason) }).into_handle())
  }

  fn stat_file(self) -> Stdin.stat_file {
    :ok((io.stat("stays") catch _ { none }) else return :stream)
  }

  fn read(self, _max_bytes: Int) -> Stdin.read { :closed }

  fn read_into(self, edit _into: [u8]) -> Stdin.read_into { :closed }
}

// Plays a shell that runs `parking tariff < stays`. Its own arguments have to name both files, or
// the limits won't let it open them.
fn shell(_name: Str) -> u8 {
  with Stdin = StaysFile {}, Env = FakeEnv { arguments: ["tariff"], trusts_arguments: true } {
    parking.main()
  }
}

// Long lines make a file of many blocks that's still quick to price.
type Gap = Int where 0 <= it <= 9
type Hour = Int where 0 <= it <= 9
type Count = Int where 0 <= it <= 5

// A stay that leaves at hour 0 is refused.
data Line { leaves: Hour, gap: Gap }

type Lines = List<Line> where it.size <= 6

fn text_of(lines: [Line]) -> Text {
  lines
    .map(line => {
      "2025-01-15T01:00Z {" ".repeat(line.gap * 7001)}2025-01-15T0{line.leaves}:00Z\n"
    })
    .join("")
}

type FileChange =
  | add(Lines)
  | export(kept: Count, Lines)  // It keeps the first lines, and may be longer or shorter.
  | correct(line: Count, Hour)

fn FileChange.applied_to(self, lines: [Line]) -> List<Line> {
  match self {
    :add(more) => lines + more
    :export(kept, rest) => lines.first_items(kept) + rest
    :correct(at, leaves) => {
      var corrected = copy lines
      if at < lines.size { corrected[at].leaves = leaves }
      corrected
    }
  }
}

// A run has fewer file operations than this.
const last_operation = 30

// Changes the file just before the operation. The answers have to be those that a pipe would get
// for the file as it stood at some moment before the first of them.
fn expect_right_answers(lines: [Line], change: FileChange, operation: Int) {
  files: List<(Str, [u8])> = [("tariff", "hour 250\noffset Z\n".bytes)]
  scenarios.run(parking.main, autostart: false, files: files, other_programs: shell, () => {
    original = text_of(lines)
    changed = text_of(change.applied_to(lines))
    write_stays(original)

    process = start_command("tariff stays", program: "shell")
    (exit_code, had_answered) = sim.pause_at_file_operation(
      operation,
      1m,
      () => process.wait_for_exit(1h),
      _ => {
        write_stays(changed)
        not process.stdout().is_empty()
      },
    )

    if operation == last_operation { expect had_answered is none }  // So none was left out.

    actual = CommandResult {
      exit_code: exit_code else panic("the run never ended"),
      stdout: process.stdout(),
      stderr: process.stderr(),
    }

    var allowed: List<CommandResult> = [run_command("tariff", input: original)]
    if had_answered == false { allowed.push(run_command("tariff", input: changed)) }

    may_stop = had_answered is not none and not changed.starts_with(original)
    expect allowed.any(whole => actual == whole or (may_stop and is_stopped(actual, whole)))
  })
}

// Writes in place, and leaves the modification time alone.
fn write_stays(text: Str) {
  main_host().edit_disk(disk => { disk.files["stays"] = copy text.bytes })
}

// It gave the whole run's first few answers, with their complaints, and then said `input`.
fn is_stopped(actual: CommandResult, whole: CommandResult) -> Bool {
  answers = whole.stdout.lines().first_items(actual.stdout.lines().size)
  complaints = whole.stderr.lines().first_items(answers.count(answer => answer == "-"))
  actual == CommandResult {
    exit_code: 2,
    stdout: answers.map(answer => "{answer}\n").join(""),
    stderr: complaints.map(complaint => "{complaint}\n").join("") + "input\n",
  }
}

test "however the file changes, each answer is for its line as it stood at the start" (
  lines: Lines,
  change: FileChange,
) with scenarios {
  expect_right_answers(lines, change, each(1..=last_operation))
}

test "each kind of change, before each file operation" with scenarios {
  lines = List.filled_by(5, at => Line { leaves: at, gap: 9 })
  others = List.filled(6, Line { leaves: 7, gap: 8 })
  change = each(
    FileChange.add(others),
    :export(0, others),
    :export(3, others),
    :export(3, []),
    :correct(0, 9),
    :correct(4, 9),
  )

  expect_right_answers(lines, change, each(1..=last_operation))
}
