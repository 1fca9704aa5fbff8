// A folder of tests, and what can be wrong with the files in it.
import file_details
import io
import system
import server/scenarios { CommandResult, read_file, run_command, write_file }
import ../main { expect_error, first_run, greet, second_run, updated_greet, with_files }

fn with_suite(scene: fn()) {
  files: List<(Str, [u8])> = [
    ("tests/a.t", greet),
    ("one/a.t.out", first_run),
    ("two/a.t.out", second_run),
    ("tests/sub/a.t", "$ x\n"),
    ("one/sub/a.t.out", "$ x\n> y\n"),
    ("two/sub/a.t.out", "$ x\n> y\n"),
    ("tests/unrun.t", "$ x\n"),
    ("tests/data.txt", "junk"),
    ("tests/.git/b.t", "junk"),
  ]
  with_files(files, scene)
}

test "a folder of tests is updated from folders of recordings" with scenarios {
  with_suite(() => {
    stdout = """
      tests/unrun.t: skipped, since no run recorded it
      tests/a.t:2: updated: $ greet
      tests/sub/a.t:1: updated: $ x
      2 updated, 1 already passing, 0 left alone

      """
    expect run_command("tests one two") == CommandResult { stdout }
    expect read_file("tests/a.t") == updated_greet and read_file("tests/sub/a.t") == "$ x\n| y\n"
  })
}

test "in a folder, only the files that are sound, recorded and not hidden change" with scenarios {
  failing = "$ c\n| old\n"
  run = "$ c\n> new\n"
  files: List<(Str, [u8])> = [
    ("t/a.t", failing),
    ("t/bad.t", "$ c\nold\n"),
    ("t/sub/b.t", failing),
    ("t/unrun.t", failing),
    ("t/.old/c.t", failing),
    ("r1/a.t.out", run),
    ("r1/bad.t.out", run),
    ("r1/sub/b.t.out", run),
    ("r1/.old/c.t.out", run),
  ]
  with_files(files, () => {
    stdout = """
      t/unrun.t: skipped, since no run recorded it
      t/a.t:1: updated: $ c
      t/sub/b.t:1: updated: $ c
      2 updated, 0 already passing, 0 left alone

      """
    stderr = "update-expected: t/bad.t:2: a line must begin with \"$ \", \"| \" or \"#\"\n"
    expect run_command("t r1") == CommandResult { exit_code: 2, stdout, stderr }
    for (path, before) in files {
      is_updated = path is "t/a.t" | "t/sub/b.t"
      expect read_file(path) == if is_updated { "$ c\n| new\n" } else { before.utf8_lossy() }
    }
  })
}

test "the wrong folders are refused" with scenarios {
  with_suite(() => {
    expect_error("tests one nowhere", "nowhere: no such file or folder")
    expect_error("tests one/a.t.out", "one/a.t.out: it isn't a folder")
    expect_error("one tests", "one: no test file here was recorded")
  })
}

test "a file that only some runs recorded is left alone, and the others go on" with scenarios {
  with_suite(() => {
    write_file("three/sub/a.t.out", "$ x\n> y\n")
    expect_error("tests one three", "three/a.t.out: no such file or folder")
    expect read_file("tests/a.t") == greet and read_file("tests/sub/a.t") == "$ x\n| y\n"
  })
}

test "a folder that can't be read doesn't hold up the files outside it" with scenarios {
  with_suite(() => {
    (folder, unreadable) = each(("tests/sub", "tests/sub"), ("one/sub", "one/sub/a.t.out"))
    file_details.chmod(system.any_path(folder), 0)
    expect_error("tests one two", "{unreadable}: access is denied")
    expect read_file("tests/a.t") == updated_greet
  })
}

test "a passing file needn't be one that could be saved" with scenarios {
  with_suite(() => {
    write_file("tests/sub/a.t", "$ x\n| y\n")
    if each(true, false) {
      file_details.chmod("tests/sub", 0o555)
    } else {
      io.rename("tests/sub/a.t", "tests/sub/shared")
      file_details.make_symlink("shared", "tests/sub/a.t")
    }

    outcome = run_command("tests one two")
    expect outcome.stderr == "" and outcome.exit_code == 0
    expect outcome.stdout.ends_with("1 updated, 2 already passing, 0 left alone\n")
  })
}

// What can be wrong with a test file or its recording, or with the folder that one is in.
type Damage = locked_folder | locked_file | malformed | link_to_nowhere

fn Damage.inflict(self, folder: Path, name: Str) {
  path: Path = "{folder}/{name}"
  match self {
    :locked_folder => file_details.chmod(folder, 0)
    :locked_file => file_details.chmod(path, 0)
    :malformed => io.save(path, "junk")
    :link_to_nowhere => {
      io.remove(path)
      file_details.make_symlink("nowhere", path)
    }
  }
}

// Each of three folders has a failing test, and `scene` is given the two that aren't damaged.
fn with_each_damage(scene: fn([Str])) {
  folders: [Str] = ["a", "b", "c"]
  with_files([], () => {
    for folder in folders {
      write_file("tests/{folder}/x.t", greet)
      write_file("one/{folder}/x.t.out", first_run)
      write_file("two/{folder}/x.t.out", second_run)
    }

    damaged = each(folders)
    (top, name) = each(("tests", "x.t"), ("one", "x.t.out"), ("two", "x.t.out"))
    each(Damage.all).inflict(system.any_path("{top}/{damaged}"), name)
    scene(folders.filter(folder => folder != damaged))
  })
}

test "whatever is wrong with one file, it's reported and the others are updated" with scenarios {
  with_each_damage(sound => {
    outcome = run_command("tests one two")
    expect outcome.exit_code == 2 and outcome.stderr.count("update-expected: ") == 1
    expect outcome.stdout.ends_with("2 updated, 2 already passing, 0 left alone\n")
    for folder in sound { expect read_file("tests/{folder}/x.t") == updated_greet }
  })
}
