// Draws a story of what became of each part of a test. The story says what the updated file has to
// be, so these tests need none of the code's own matching or aligning.
import ./accept { Accepted }
import ./recording

// Some lines as they're written, as most runs print them, and as the odd run prints them. A
// semicolon ends a line, and @ is a name that no other part has.
data Part { before: Str, usual: Str, odd: Str }

// In these the runs only differ inside the wildcards. The tool would never write `\x73` for an s,
// so that shows whether a line kept its bytes.
table Change    | before: Str       | usual: Str       | odd: Str          | after: Str {
  same          | `@ \x73et;`       | "@ set;"         | "@ set;"          | `@ \x73et;`
  same_word     | `@ * m\x73;`      | "@ 1 ms;"        | "@ 2 ms;"         | `@ * m\x73;`
  same_gap      | "@ on;...;@ off;" | "@ on;@ off;"    | "@ on;x;y;@ off;" | "@ on;...;@ off;"
  reworded      | "@ ok;"           | "@ fine;"        | "@ fine;"         | "@ fine;"
  reworded_word | "@ took *;"       | "@ ran in 1;"    | "@ ran in 2;"     | "@ ran in *;"
  by_gap        | "@;...;@ ok;@.;"  | "@;x;@ fine;@.;" | "@;@ fine;@.;"    | "@;...;@ fine;@.;"
  starred       | "@ id *;"         | "@ id 1 *;...;"  | "@ id 2 *;...;"   | `@ id * \*;\...;`
  same_inner    | `@ *m\x73;`       | "@ 1ms;"         | "@ 2ms;"          | `@ *m\x73;`
  kept_inner    | "@ took *ms;"     | "@ ran in 1ms;"  | "@ ran in 2ms;"   | "@ ran in *ms;"
  placed_inner  | "@,*,ok;"         | "@,1,*;"         | "@,2,*;"          | `@,*,\*;`
  added         | ""                | "@ new;"         | "@ new;"          | "@ new;"
  removed       | "@ old;"          | ""               | ""                | ""
}

// In these every run fails, and the odd one differs outside the wildcards.
table Variation | before: Str             | usual: Str          | odd: Str {
  word          | "@ has 1;"              | "@ has 2;"          | "@ has 3;"
  blank         | "@ ok;"                 | "@ fine;"           | "@  fine;"
  order         | "@ ok;"                 | "@ a;@ b;"          | "@ b;@ a;"
  new_line      | ""                      | "@ 1;"              | "@ 2;"
  extra_line    | "@ ok;"                 | "@ fine;"           | "@ fine;oops;"
  missing_line  | "@ ok;"                 | "@ fine;"           | ""
  by_star       | "@ 1 of *;"             | "@ 2 of 7;"         | "@ 3 of 7;"
  by_used_star  | "@ 1 of *;"             | "@ 2 of 7;"         | "@ 3 of 8;"
  second_value  | "@ took *;"             | "@ ran 1 of 2;"     | "@ ran 3 of 4;"
  two_words     | "@ took *;"             | "@ ran 1;"          | "@ ran 1 2;"
  in_word       | "@,*,ok;"               | "@,1,bad;"          | "@,2,worse;"
  by_inner      | "@ *ms n=1;"            | "@ 3ms n=2;"        | "@ 4ms n=3;"
  lost_inner    | "id=* n=1 @;"           | "n=2 @;"            | "n=3 @;"
  other_unit    | "@ took *ms;"           | "@ took 1us;"       | "@ took 2us;"
  verdict       | "PASS @ in * ms;"       | "PASS @;"           | "FAIL @;"
  last_verdict  | "@ in * ms PASS;"       | "@ PASS;"           | "@ FAIL;"
  after_gap     | "@;...;@=1;@.;"         | "@;x;@=2;@.;"       | "@;x;@=3;@.;"
  before_gap    | "@;@=1;...;@.;"         | "@;@=2;x;@.;"       | "@;@=3;x;@.;"
  between_gaps  | "@;...;count=1;...;@.;" | "@;x;count=2;y;@.;" | "@;x;count=3;y;@.;"
}

const names: [Str] = ["walnut", "pigeon", "basket", "frothy", "judges", "climax", "quiver"]

// This leaves a name for a variation.
type Changes = List<Change> where it.size <= 6
type RunNumber = Int where 0 <= it <= 2

fn Change.part(self) -> Part { Part { before: @before, usual: @usual, odd: @odd } }

fn file_of(marker: Str, parts: [Str]) -> Text {
  var file = "$ run\n"
  for at, part in parts {
    named = part.replace("@", names[at]).replace(";", "\n")
    for line in named.lines() { file.add("{marker} {line}\n") }
  }

  file
}

fn tell(story: [Part], odd_run: RunNumber, only: List<List<u8>> = []) -> Accepted {
  var runs = List.filled(3, recording.parse(file_of(">", story.map(part => part.usual))))
  runs[odd_run] = recording.parse(file_of(">", story.map(part => part.odd)))
  accept.accept(file_of("|", story.map(part => part.before)), runs, only)
}

test "runs that only differ inside the wildcards are accepted, and just what failed is rewritten" (
  changes: Changes,
  odd_run: RunNumber,
) {
  accepted = tell(changes.map(change => change.part()), odd_run)
  expect accepted.contents.utf8_lossy() == file_of("|", changes.map(change => change.after))
}

test "runs that all fail, and differ outside the wildcards, are refused" (
  changes: Changes,
  variation: Variation,
  at: Size,
  odd_run: RunNumber,
) {
  var story = changes.map(change => change.part())
  story.insert(at % (story.size + 1), Part {
    before: variation.before,
    usual: variation.usual,
    odd: variation.odd,
  })

  accepted = tell(story, odd_run)
  expect accepted.contents.utf8_lossy() == file_of("|", story.map(part => part.before))
  expect accepted.verdicts[0].1 is :decided(:refused(:disagree(_)))
}

// Each change is drawn with whether --only is given its name. A line that stays follows each, so
// that a removed line and an added one aren't taken for a replacement.
test "--only accepts a test just when it names every part that changes" (
  drawn: [(Change, Bool); 3],
  odd_run: RunNumber,
) {
  changes = drawn.flat_map(((change, _)) => List.filled(1, change) + [Change.same])

  // This is the one line that's added with no name in it.
  var only: List<List<u8>> = [`\...`.bytes]
  for at, (_, is_named) in drawn {
    if is_named { only.push(names[2 * at].bytes) }
  }

  accepted = tell(changes.map(change => change.part()), odd_run, only)
  is_held_back = drawn.any(((change, is_named)) => change.before != change.after and not is_named)
  expect (accepted.verdicts[0].1 == :held_back) == is_held_back
  expect accepted.contents.utf8_lossy()
    == file_of("|", changes.map(change => if is_held_back { change.before } else { change.after }))
}

// The fields of a summary line. Each is a fixed check, which has begun to vary.
table Flaky | before: Str | usual: Str    | odd: Str {
  flips     | "PASS"      | "PASS"        | "FAIL"
  breaks    | "PASS"      | "FAIL"        | "ERROR"
  creeps    | "0 failed"  | "0 failed"    | "1 failed"
  counts    | "0 failed"  | "1 failed"    | "2 failed"
  relabeled | "0 failed"  | "failures: 1" | "failures: 2"
  in_word   | "n=*,ok"    | "n=1,bad"     | "n=2,worse"
  crashes   | "0"         | "134"         | "139"
}

// These are the same in every run.
table Steady | before: Str | printed: Str {
  name       | "sort"      | "sort"
  punctuated | "job 7"     | "Job 7:"
  zero       | "0 skipped" | "0 skipped"
  grown      | "5 good"    | "6 good"
  reworded   | "done"      | "finished"
}

// What has become of the field `in * ms`, in which # is a number.
table Timing | printed: Str | after: Str {
  same       | "in # ms"    | "in * ms"
  reworded   | "after # ms" | "after * ms"
  shortened  | "took #ms"   | "took *"
}

// A line of up to three steady fields, with each of the others put in at a drawn position.
data Summary { steady: [Steady?; 3], positions: [Size; 2], is_timing_apart: Bool }

fn Summary.with_fields(self, steady: fn(Steady) -> Str, flaky: Str, timing: Str) -> Text {
  var fields: List<Text> = @steady.filter_map(field => field.map(each => "{steady(each)}"))
  fields.insert(@positions[0] % (fields.size + 1), flaky)
  var lines = List<Text>()
  if @is_timing_apart {
    lines.push(timing)
  } else {
    fields.insert(@positions[1] % (fields.size + 1), timing)
  }

  lines.insert(@positions[1] % (lines.size + 1), fields.join(" ").words().list().join(" "))
  lines.filter(line => not line.is_empty()).join(";")
}

fn Summary.before(self, flaky: Str) -> Text {
  @with_fields(field => field.before, flaky, "in * ms")
}

fn Summary.printed(self, flaky: Str, timing: Str) -> Text {
  @with_fields(field => field.printed, flaky, timing)
}

// The timing is no longer printed, or is the same in every run, so its * isn't needed there.
test "a * never takes over a fixed field that has begun to vary" (
  summary: Summary,
  flaky: Flaky,
  timing: Timing?,
  odd_run: RunNumber,
) {
  time = (timing?.printed else "").replace("#", "3")
  before = summary.before(flaky.before)
  usual = summary.printed(flaky.usual, time)
  odd = summary.printed(flaky.odd, time)
  accepted = tell([Part { before, usual, odd }], odd_run)
  expect accepted.contents.utf8_lossy() == file_of("|", [before])
  expect accepted.verdicts[0].1 is :decided(:refused(:disagree(_)))
}

test "a * stays with its own field, whatever becomes of the others" (
  summary: Summary,
  timing: Timing,
  odd_run: RunNumber,
) {
  before = summary.before("")
  usual = summary.printed("", timing.printed.replace("#", "3"))
  odd = summary.printed("", timing.printed.replace("#", "4"))
  accepted = tell([Part { before, usual, odd }], odd_run)
  expect accepted.contents.utf8_lossy() == file_of("|", [summary.printed("", timing.after)])
}

// A line of a listing, which every run prints. One that the test has no line for is new.
table Listed | before: Str    | usual: Str     | odd: Str {
  plain      | "PASS @;"      | "PASS @;"      | "PASS @;"
  timed      | "@ took * ms;" | "@ took 1 ms;" | "@ took 2 ms;"
  bare       | "@;"           | "@;"           | "@;"
  inner      | "@=*;"         | "@=1;"         | "@=2;"
  new        | ""             | "PASS @;"      | "PASS @;"
  in_gap     | "...;"         | "PASS @;"      | "PASS @;"
}

// The lines are printed in the order of their ranks.
type Shuffled = List<(Listed, u8)> where it.size <= 7

test "in whatever order its lines are now printed, a test still fails if a check breaks" (
  listing: Shuffled,
  odd_run: RunNumber,
) {
  order = List.filled_by(listing.size, at => at).sorted_by(at => listing[at].1)
  usual = order.map(at => listing[at].0.usual.replace("@", names[at])).join("")
  odd = order.map(at => listing[at].0.odd.replace("@", names[at])).join("")
  before = List.filled_by(listing.size, at => listing[at].0.before.replace("@", names[at])).join("")
  accepted = tell([Part { before, usual, odd }], odd_run)
  if accepted.verdicts[0].1 is :decided(:refused(_)) {
    expect accepted.contents.utf8_lossy() == file_of("|", [before])
  }

  for at, (line, _) in listing {
    if line is :new | :in_gap { continue }
    broken = recording.parse(file_of(">", [usual.replace(names[at], "broken")]))
    expect accept.accept(accepted.contents, [broken], []).verdicts[0].1 != :decided(:passes)
  }
}

// The lines of a tally are all like each other. One that the test has no line for is new.
table Tallied | before: Str       | usual: Str        | odd: Str          | after: Str {
  free        | "tally of @: *;"  | "tally of @: 1;"  | "tally of @: 2;"  | "tally of @: *;"
  settled     | "tally of @: *;"  | "tally of @: 7;"  | "tally of @: 7;"  | "tally of @: *;"
  inner       | "tally of @ n=*;" | "tally of @ n=1;" | "tally of @ n=2;" | "tally of @ n=*;"
  fixed       | "tally of @: 0;"  | "tally of @: 0;"  | "tally of @: 0;"  | "tally of @: 0;"
  new         | ""                | "tally of @: 5;"  | "tally of @: 5;"  | "tally of @: 5;"
}

// The lines were written in this order, and are printed in the order of their ranks.
data Tally { lines: List<(Tallied, u8)> } where @lines.size <= 6

fn Tally.written(self) -> Text {
  List.filled_by(@lines.size, at => @lines[at].0.before.replace("@", names[at])).join("")
}

fn Tally.reordered(self, form: fn(Tallied) -> Str) -> Text {
  order = List.filled_by(@lines.size, at => at).sorted_by(at => @lines[at].1)
  order.map(at => form(@lines[at].0).replace("@", names[at])).join("")
}

fn Tally.tell(self, before: Str, odd_run: RunNumber, only: List<List<u8>> = []) -> Accepted {
  usual = @reordered(line => line.usual)
  odd = @reordered(line => line.odd)
  tell([Part { before, usual, odd }], odd_run, only)
}

test "similar lines that only change places are all saved as they were written" (
  tally: Tally,
  odd_run: RunNumber,
) {
  accepted = tally.tell(tally.written(), odd_run)
  expect accepted.contents.utf8_lossy() == file_of("|", [tally.reordered(line => line.after)])
}

test "however similar lines change places, --only lets in no new line without its text" (
  tally: Tally,
  odd_run: RunNumber,
) {
  var only: List<List<u8>> = ["unused".bytes]
  for at, (line, _) in tally.lines {
    if line is not :new { only.push(names[at].bytes) }
  }

  verdict = tally.tell(tally.written(), odd_run, only).verdicts[0].1
  expect (verdict == :held_back) == tally.lines.any(((line, _)) => line is :new)
}

// The line that has gone has a *, which only a new line may take over. The test's last line would
// match any line of the tally.
test "a line that's still printed never gains a *, or gives its own to another" (
  tally: Tally,
  has_gone_line: Bool,
  has_gap: Bool,
  odd_run: RunNumber,
) {
  gone = if has_gone_line { "tally of none: *;" } else { "" }
  gap = if has_gap { "...;" } else { "" }
  accepted = tell(
    [
      Part {
        before: "{gone}{tally.written()}{gap}* * * *;",
        usual: "{tally.reordered(line => line.usual)}w x y z;",
        odd: "{tally.reordered(line => line.odd)}w x y z;",
      },
    ],
    odd_run,
  )
  for at, (line, _) in tally.lines {
    if line is :new and has_gone_line { continue }
    for saved in accepted.contents.utf8_lossy().lines() {
      if saved.contains(names[at]) {
        expect "{saved};" == "| {line.after.replace("@", names[at])}"
      }
    }
  }
}
