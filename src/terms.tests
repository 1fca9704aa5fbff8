import ./samples { output_of }

fn lines_for(expected: Str, output: Str) -> List<Size> {
  pieces = pattern.parse(expected)
  singled_out([pieces[..]], output_of(output))[0].keys().sorted()
}

test "a term singles out the only line that has it" {
  expect lines_for("PASS sort", "PASS eval;FAIL sort;PASS export") == [1]
  expect lines_for("PASS sort", "PASS eval;FAIL sort") == [0, 1]
  expect lines_for("PASS sort", "sort: PASS, sort") == [0]
  expect lines_for("PASS sort", each("", "FAIL sort;FAIL sort")) == []
}

test "a term is a whole run of letters, digits, underscores and bytes outside ASCII" {
  expect lines_for("a/Sort.c", each("[SORT]", "merge-sort", "\tsort\r")) == [0]
  expect lines_for("sort", each("sorted", "sort2", "_sort", "sorté")) == []
  expect lines_for(`é * \* --`, "É * --") == []
  expect lines_for("sort*ms", "sortms;ms;sort") == [1, 2]
  expect lines_for(`\xc3\xa9`, "é") == [0]
}
