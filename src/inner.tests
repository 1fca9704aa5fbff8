fn carried(word: Str, text: Str) -> Text {
  pattern.spell(carry(pattern.parse(word), text)).utf8_lossy()
}

test "a word that matches is kept as written" {
  expect carried("/tmp/*/out", "/tmp/a/b/out") == "/tmp/*/out"
}

test "a star takes the place that has its sides, and is most like its surroundings" {
  expect carried(`{"id":*,"status":"ok"}`, `{"id":17,"state":"ok"}`) == `{"id":*,"state":"ok"}`
  expect carried("a=1,id=*,x", "ID=2,a=3,y") == "ID=*,a=3,y"
  expect carried("/tmp/*/out", "/tmp/a/b/log") == "/tmp/*/b/log"
  expect carried("*ms,ok", "30ms,slow") == "*ms,slow"
  expect carried("a=*,b=*,ok", "b=1,a=2,no") == "b=*,a=*,no"
  expect carried("[*:*]ok", "[1:2]no") == "[*:*]no"
}

test "a star is dropped if no text has its sides, with neither within" {
  expect carried("*ms", "30us") == "30us"
  expect carried("id=*", "id=") == "id="
  expect carried("id=*,ok", "id=17") == "id=17"
  expect carried("id=*", "n=a=b") == "n=a=*"
  expect carried("x*", "X1") == "X1"
}

test "a star is dropped if its best two places tie" {
  expect carried("a:*:b", "x:1:2:y") == "x:1:2:y"

  // Only whole terms count, and the edge of the word doesn't.
  expect carried("id=*;z", "xid=1;n=2;y") == "xid=1;n=2;y"
  expect carried("a/*/b", "x/1/2/") == "x/1/2/"
}

test "a star is dropped if another term or star would score as high in its place" {
  expect carried(`{"id":*,"n":3}`, `{"n":4,"ok":true}`) == `{"n":4,"ok":true}`
  expect carried("*ms", "3min") == "3min"
  expect carried("a=*,b=*,c", "x=1,y") == "x=1,y"
  expect carried("a=*,b=*,c", "b=1,y") == "b=*,y"
}

test "stars are dropped if their places overlap or touch" {
  expect carried("a(*),b[*],c", "a(1[2)3]") == "a(1[2)3]"
  expect carried("(*[x]*)", "(1][2)") == "(1][2)"
  expect carried("(*-,+*)", "(1+-2)") == "(1+-2)"
  expect carried("(*-,-*)", "(1-2)") == "(*-*)"
}

test "a printed star is escaped, even right beside a wildcard" {
  expect carried(`\**\*,ok`, "*1*,no") == `\**\*,no`
  expect carried("1:*:all", "1:17:*.c") == `1:*:\*.c`
}

// This is a model of README.md's rule 3 for an inner `*`, and shares nothing with the code. It only
// knows the samples, in which a `*` is a wildcard, and a term is letters and digits.
fn units_of(text: Str) -> List<Text> {
  var units = List<Text>(), was_term = false
  for byte in text.lower_ascii().bytes {
    is_term = byte.is_letter() or byte.is_digit()
    if not (is_term and was_term) { units.push("") }
    units[units.size - 1].push_char(Char(byte))
    was_term = is_term
  }

  units
}

fn same_until_star(written: [Text], printed: [Text]) -> Int {
  if written.is_empty() or written[0] == "*" or printed.first() != written[0] { return 0 }
  1 + same_until_star(written[1..], printed[1..])
}

fn model_score(units: [Text], at: Size, text: Str, place: (Int, Int)) -> Int {
  same_until_star(units[..at].reversed(), units_of(text[..place.0]).reversed())
    + same_until_star(units[at + 1..], units_of(text[place.1..]))
}

fn model_place(word: Str, star: Size, text: Str) -> (Int, Int)? {
  sides = [word.get(star - 1), word.get(star + 1)]
  var places = List<(Int, Int)>()
  for start in 0..text.size {
    for end in start + 1..=text.size {
      if [text.get(start - 1), text.get(end)] == sides
          and not text.bytes[start..end].any(byte => sides.has(byte)) {
        places.push((start, end))
      }
    }
  }

  units = units_of(word)
  own = units_of(word[..star]).size
  places.first_where(place => {
    score = model_score(units, own, text, place)
    places.all(other => other == place or model_score(units, own, text, other) < score)
      and List.filled_by(units.size, at => at).all(at => {
        could_be_value = units[at] == "*" or units[at][0].is_letter() or units[at][0].is_digit()
        at == own or not could_be_value or model_score(units, at, text, place) < score
      })
  })
}

fn model_carried(word: Str, text: Str) -> Text {
  stars = List.filled_by(word.size, at => at).filter(at => word[at] == '*')
  places = stars.filter_map(star => model_place(word, star, text)).sorted()
  var written = "", at = 0
  for n, (start, end) in places {
    if (places[..n] + places[n + 1..]).all(other => other.1 < start or end < other.0) {
      written.add("{text[at..start]}*")
      at = end
    }
  }

  written + text[at..]
}

// A part of a word, as it's written and as it's printed now.
table Part | written: Str | printed: Str {
  star     | "*"          | "1"
  wide     | "*"          | "2,b"
  gone     | "*"          | ""
  equals   | "="          | "="
  comma    | ","          | ","
  term     | "a"          | "a"
  shouted  | "b"          | "B"
  changed  | "c"          | "a"
  removed  | "a="         | ""
  added    | ""           | ",b="
}

type Parts = List<Part> where it.size <= 12

test "the places agree with a plain model" (words: [Parts; 20]) {
  for parts in words {
    word = parts.map(part => part.written).join("")
    text = parts.map(part => part.printed).join("")
    if word.contains("**") or pattern.matches(pattern.parse(word), text) { continue }
    expect carried(word, text) == model_carried(word, text)
  }
}
