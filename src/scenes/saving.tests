// An update that meets a crash, another update, or an edit to its file.
import sim
import server/scenarios {
  CommandResult, check_all_or_nothing, check_concurrent, run_command, write_file,
}
import ../main { tests_now, with_greet, with_two_runs }
import ./runs { count_and_greet, three_run_result, with_three_runs }

test "whatever fails, the file is the old one or the new one" with scenarios {
  with_greet(() => check_all_or_nothing("a.t r1 r2"))
}

test "two updates at once act as if one ran after the other" with scenarios {
  with_greet(() => {
    write_file("r3", "$ version\n> 2\n")
    write_file("r4", "$ greet\n> Hi\n")
    check_concurrent("a.t r3", "a.t r4")
  })
}

const show_and_sum = "$ show\n| color: red\n$ sum\n| total 3\n$ greet\n| hi\n"
const show_and_sum_run = "$ show\n> colour: red\n$ sum\n> total 4\n$ greet\n> hello\n"

test "two updates at once, each with its own --only, act as if one ran after the other"
    with scenarios {
  with_two_runs(show_and_sum, show_and_sum_run, show_and_sum_run, () => {
    check_concurrent("--only colour a.t run1", "--only total a.t run2")
  })
}

// io.update makes this many file operations after its last look at the file, of which the last is
// the rename. As its docs say, another program's change in that instant is lost.
pub const operations_after_last_look = 5

// An update during which someone edited a.t. `before` is what the file held just before that edit,
// and `after` is what it held at the end.
pub data Interrupted { before: Text, outcome: CommandResult, after: Text }

// Runs an update once for each of its file operations in turn, and edits a.t just before that one.
pub fn edit_at_each_operation(
  arguments: Str,
  edited: concurrent fn(Str) -> Text,
) -> List<Interrupted> {
  original = tests_now()
  var updates = List<Interrupted>()
  loop {
    write_file("a.t", original)
    (outcome, seen) = sim.pause_at_file_operation(
      updates.size + 1,
      1m,
      () => run_command(arguments),
      _ => {
        contents = tests_now()
        write_file("a.t", edited(contents))
        contents
      },
    )
    before = seen else return updates
    updates.push(Interrupted { before, outcome, after: tests_now() })
  }
}

test "if the file changes during an update, the change is kept and every run counts"
    with scenarios {
  with_three_runs(() => {
    updated = count_and_greet.replace("hi", "hello")
    updates = edit_at_each_operation("a.t run1 run2 run3", tests => "{tests}# new\n")
    rename = updates.find_last_where(each => each.before == count_and_greet)
      else panic("the update begins with the old file")
    expect rename >= operations_after_last_look
    for at, interrupted in updates {
      may_be_lost = rename - operations_after_last_look < at <= rename
      expect interrupted.outcome == three_run_result()
      expect interrupted.after == updated + "# new\n"
        or (may_be_lost and interrupted.after == updated)
    }
  })
}

test "if the file changes during an update, --only still holds" with scenarios {
  with_two_runs(show_and_sum, show_and_sum_run, show_and_sum_run, () => {
    updates = edit_at_each_operation("--only colour a.t run1 run2", tests => "{tests}# new\n")
    expect updates.size > operations_after_last_look
    for interrupted in updates {
      expect interrupted.outcome.stdout.ends_with("1 updated, 0 already passing, 2 left alone\n")
      expect interrupted.after.trim_suffix("# new\n") == show_and_sum.replace("color", "colour")
    }
  })
}
