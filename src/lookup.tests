// These make lines whose terms run together, repeat, and begin or end at a star.
table Fragment | expected: Str | printed: Str {
  letter       | "a"           | "a"
  capital      | "A"           | "A"
  star         | "*"           | "b1"
  space        | " "           | " "
  equals       | "="           | "="
  high         | `\xc3\xa9`    | "é"
}

type Fragments = List<Fragment> where it.size <= 5

test "the lookup finds just what trying every line does" (lines: List<Fragments>) {
  wanted = lines.map(line => {
    spelled = line.map(each => each.expected).join("")
    expectation.parse(spelled.replace("**", "*a").replace("**", "*a"))
  })

  output = lines.map(line => copy line.map(each => each.printed).join("").bytes)
  among = List.filled_by(output.size, j => Size(j)).filter(j => j != 1)
  found = matches_of(wanted, output, among)
  for line in wanted {
    expect found[line] == among.filter(j => line.matches_line(output[j]))
  }
}
