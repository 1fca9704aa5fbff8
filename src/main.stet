// The command. It reads and saves the files, and the other modules make the decisions.
import cli
import io
import printf
import ./accept { Verdict }
import ./recording { Recording }
import ./report { Tally }
import ./syntax
import ./test_file { Test }

// Writes the output of recorded runs into the expectations of a test file.
data Options {
  tests: cli.File,  // the test file
  runs: Runs,       // a recording of each run
  dry_run: Bool,    // show the changes as a diff, and save nothing
}

type Runs = List<cli.File> where it.size > 0

Options is cli.Cli { tests as "TESTS", runs as "RUN", dry_run as "-n --dry-run" }

const program = "update-expected"

// Why a file couldn't be handled, in words for the user.
type FileProblem { message: Text }

fn syntax_problem(path: Path, mistake: syntax.Error) -> FileProblem {
  FileProblem { message: "{path}:{mistake.line_number}: {mistake.message}" }
}

fn read_recording(path: Path) -> Recording {
  recording.parse(io.read(path)) catch syntax.Error(mistake) { fail syntax_problem(path, mistake) }
}

// Other updates of the file wait their turn, and a file that doesn't change isn't replaced.
fn save_accepted(path: Path, recordings: [Recording]) -> List<(Test, Verdict)> {
  var verdicts = List<(Test, Verdict)>()
  io.update(path, contents => {
    accepted = accept.accept(contents else fail io.error(path, :missing), recordings)
    verdicts = accepted.verdicts
    accepted.contents
  })

  verdicts
}

fn preview_accepted(path: Path, recordings: [Recording]) -> List<(Test, Verdict)> {
  contents = io.read(path)
  accepted = accept.accept(contents, recordings)
  for line in report.diff_lines("{path}", contents, accepted.contents) { Console.print(line) }
  accepted.verdicts
}

fn update_file(path: Path, runs: [Path], is_dry_run: Bool, edit tally: Tally) {
  recordings = runs.map(run => read_recording(run))
  verdicts = (if is_dry_run {
    preview_accepted(path, recordings)
  } else {
    save_accepted(path, recordings)
  }) catch syntax.Error(mistake) {
    fail syntax_problem(path, mistake)
  }

  run_names: List<Text> = runs.map(run => "{run}")
  for (test_case, verdict) in verdicts {
    tally.add(verdict)
    for line in report.describe("{path}", test_case, verdict, run_names) { Console.print(line) }
  }
}

fn complain(message: Str) {
  io.print_error("{program}: {printf.replace_control_chars(message)}")
}

fn main() -> u8 {
  options = cli.read<Options>(program) catch e { return cli.report(e) }
  var tally = Tally()
  update_file(
    options.tests.path(),
    options.runs.map(run => run.path()),
    options.dry_run,
    edit tally,
  ) catch e {
    match e {
      FileProblem(problem) => complain(problem.message)
      io.Error(problem) => complain("{problem.unquoted()}")
    }

    return 2
  }

  Console.print(
    tally.summary() + (if options.dry_run { " (dry run: nothing was saved)" } else { "" })
  )
  if tally.left_alone > 0 { 1 } else { 0 }
}
