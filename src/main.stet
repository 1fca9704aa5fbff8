// The command. It reads and saves the files, and the other modules make the decisions.
import cli
import io
import printf
import system
import ./accept { Accepted, Verdict }
import ./changes { Texts }
import ./recording { Recording }
import ./report { Tally }
import ./syntax
import ./test_file { Test }

// Files only change by being replaced whole, and never in a dry run.
claim never uses files except [files.read, io.update, io.sync, io.sync_parent]

claim never uses io.update except [save_accepted]

claim before io.update(_, _, _, _) {
  any cli.read<Options>(_, _, _, _, _) returned options { not options.dry_run }
}

// A file is always judged by as many recordings as the command line has runs.
claim before accept.accept(_, recordings, _) {
  any cli.read<Options>(_, _, _, _, _) returned options { recordings.size == options.runs.size }
}

// It's judged and saved by the texts that the command line gives to --only.
claim before accept.accept(_, _, only) {
  any cli.read<Options>(_, _, _, _, _) returned options { only == options.texts() }
}

claim before save_accepted(_, _, draft) {
  any cli.read<Options>(_, _, _, _, _) returned options { draft.only == options.texts() }
}

// Writes the output of recorded runs into the expectations of test files.
data Options {
  tests: cli.File,  // a test file, or a folder of files named *.t
  runs: Runs,       // each run's recording, or its folder of *.t.out recordings
  dry_run: Bool,    // show the changes as a diff, and save nothing
  only: Wanted,     // update a test only if all its changes mention a TEXT
}

type Runs = List<cli.File> where it.size > 0

// A text may begin with a dash, since a message may well name an option.
type Wanted = List<cli.AnyText> where it.all(each => not each.text().is_empty()), "can't be empty"

Options is cli.Cli {
  tests as "TESTS", runs as "RUN", dry_run as "-n --dry-run", only as "--only TEXT"
}

fn Options.texts(self) -> Texts { @only.map(wanted => system.raw_name_bytes(wanted.text())) }

const program = "update-expected"

// Why a file couldn't be handled, in words for the user.
type FileProblem { message: Text }

// A test file, and its recording from each run.
data Job { tests: Path, runs: List<Path> }

// `problems` has a message for each part of a folder that couldn't be searched.
data Search { jobs: List<Job> = [], problems: List<Text> = [] }

// Hidden folders, such as .git, are passed over.
fn find_jobs(tests: Path, runs: [Path]) -> Search {
  claim if succeeds {
    every job in result.jobs { job.runs.size == runs.size }
  }

  if not is_folder(tests) { return Search { jobs: [Job { tests, runs }] } }
  for run in runs {
    if not is_folder(run) { fail io.error(run, :not_folder) }
  }

  var search = Search {}
  entries = io.walk(tests, below => not "/{below}".contains("/."), on_failure: (_, problem) => {
    search.problems.push("{problem.unquoted()}")
  })

  for entry in entries {
    if entry.stat.kind == :folder or not entry.name.ends_with(".t") { continue }
    recordings =
      runs.map(run => run.inside("{entry.name}.out") else panic("a listed name is valid"))

    // If there's no telling whether a recording exists, the job will say why it can't be read.
    if recordings.any(path => io.exists(path) catch _ { true }) {
      search.jobs.push(Job { tests: entry.path, runs: recordings })
    } else {
      Console.print(printf.replace_control_chars("{entry.path}: skipped, since no run recorded it"))
    }
  }

  search
}

fn is_folder(path: Path) -> Bool {
  stat = io.stat(path) else fail io.error(path, :missing)
  stat.kind == :folder
}

fn syntax_problem(path: Path, mistake: syntax.Error) -> FileProblem {
  FileProblem { message: "{path}:{mistake.line_number}: {mistake.message}" }
}

fn read_recording(path: Path) -> Recording {
  recording.parse(io.read(path)) catch syntax.Error(mistake) { fail syntax_problem(path, mistake) }
}

// What a file held when it was first read, and what was accepted into that.
type Draft { before: List<u8>, only: Texts, accepted: Accepted }
  claim accept.reads_back(@before, @accepted)
  claim accept.keeps_to(@only, @accepted.verdicts)

// Another update may have changed the file since the draft was made.
fn Draft.redone_for(self, contents: [u8], recordings: [Recording]) -> Accepted {
  claim if succeeds { accept.reads_back(contents, result) }
  claim if succeeds { accept.keeps_to(@only, result.verdicts) }

  if contents == @before { @accepted } else { accept.accept(contents, recordings, @only) }
}

// Other updates of the file wait their turn.
fn save_accepted(path: Path, recordings: [Recording], draft: Draft) -> Accepted {
  var saved = Accepted { contents: [], verdicts: [] }
  io.update(path, contents => {
    // What's saved has passed the last check, against what the file held.
    claim if succeeds {
      contents is some(before) and result == saved.contents and accept.reads_back(before, saved)
    }

    claim if succeeds { accept.keeps_to(draft.only, saved.verdicts) }

    saved = draft.redone_for(contents else fail io.error(path, :missing), recordings)
    saved.contents
  })

  saved
}

// Returns the tests as the file has them afterwards, so that the report can say where they are.
fn accept_file(
  path: Path,
  recordings: [Recording],
  only: Texts,
  is_dry_run: Bool,
) -> List<(Test, Verdict)> {
  before = io.read(path)
  accepted = accept.accept(before, recordings, only)
  if is_dry_run {
    for line in report.diff_lines("{path}", before, accepted.contents) { Console.print(line) }
  } else if accepted.contents != before {
    return save_accepted(path, recordings, Draft { before, only, accepted }).as_saved()
  } else {
    // An earlier update may have been stopped before its work reached the disk.
    io.sync(path)
    io.sync_parent(path)
  }

  accepted.verdicts
}

fn update_file(job: Job, only: Texts, is_dry_run: Bool, edit tally: Tally) {
  claim if is_dry_run { io.update never called }
  claim before io.update(saved, _, _, _) { identical(saved, job.tests) }

  // The right to change a file is only needed if it has something to accept.
  claim before io.update(_, _, _, _) {
    any accept.accept(contents, _, _) returned accepted { accepted.contents != contents }
  }

  path = job.tests
  recordings = job.runs.map(run => read_recording(run))
  verdicts = accept_file(path, recordings, only, is_dry_run) catch syntax.Error(mistake) {
    fail syntax_problem(path, mistake)
  }

  run_names: List<Text> = job.runs.map(run => "{run}")
  for (test_case, verdict) in verdicts {
    tally.add(verdict)
    for line in report.describe("{path}", test_case, verdict, run_names) { Console.print(line) }
  }
}

fn complain(message: Str) {
  io.print_error("{program}: {printf.replace_control_chars(message)}")
}

fn main() -> u8 {
  options = cli.read<Options>(program) catch e { return cli.report(e) }
  search = find_jobs(options.tests.path(), options.runs.map(run => run.path())) catch e {
    complain("{e.unquoted()}")
    return 2
  }

  for problem in search.problems { complain(problem) }
  if search.jobs.is_empty() and search.problems.is_empty() {
    complain("{options.tests.path()}: no test file here was recorded")
    return 2
  }

  // One bad file doesn't hold up the others.
  var tally = Tally(), has_failed = not search.problems.is_empty()
  for job in search.jobs {
    update_file(job, options.texts(), options.dry_run, edit tally) catch e {
      complain(match e {
        FileProblem(problem) => problem.message
        io.Error(problem) => "{problem.unquoted()}"
      })

      has_failed = true
    }
  }

  note = if options.dry_run { " (dry run: nothing was saved)" } else { "" }
  Console.print("{tally.summary()}{note}")
  if has_failed { 2 } else if tally.left_alone > 0 { 1 } else { 0 }
}
