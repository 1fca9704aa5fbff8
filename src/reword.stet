// Carries the wildcards of a failing line over to the line that replaces it, so that
// `took * ms` can become `done in * ms`. It never makes more wildcards than there were.
import ./align
import ./likeness
import ./pattern { Pattern, Piece }

// What draws a wildcard to one word and not another. Both are less than an insertion costs, so a
// wildcard isn't pulled out of a run of words that line up one for one.
const varying_bonus = 6
const value_bonus = 3

// `in_runs` is what the runs have in its place.
data Word { text: [u8], varies: Bool, in_runs: List<[u8]> }

// Numbers and paths are what wildcards usually stand for.
fn Word.looks_like_value(self) -> Bool { @text.any(byte => byte.is_digit() or byte == '/') }

// `counterparts` has the lines that take the same place in all the runs.
pub fn reword(failing: [Piece], line: [u8], counterparts: [[u8]]) -> Pattern {
  claim pattern.fits(result, 0, line, 0) and pattern.stars_are_words(result)
  claim if not failing.has(:any_word) { not result.has(:any_word) }

  if not failing.has(:any_word) { return pattern.exactly(line) }

  others = counterparts.map(other => words_of(other))
  var words = List<Word>()
  for at, text in words_of(line) {
    varies = others.any(other => other.get(at) != text)
    words.push(Word { text, varies, in_runs: others.filter_map(other => other.get(at)) })
  }

  old_words = failing.split_where(piece => piece.is_blank()).filter(word => not word.is_empty())
  is_wild = place_wildcards(old_words, words, likeness.is_alike(failing, line))
  pattern.with_wildcards(line, is_wild)
}

fn words_of(line: [u8]) -> List<[u8]> {
  line.split_where(byte => pattern.is_blank(byte)).filter(word => not word.is_empty())
}

fn is_wildcard(word: [Piece]) -> Bool { word is [:any_word] }

fn is_kept(old_word: [Piece], word: Word) -> Bool {
  not is_wildcard(old_word) and not word.varies and pattern.matches(old_word, word.text)
}

// Returns whether each word is to be a wildcard. One in the wrong place would loosen the test, so
// a word that doesn't vary only gets one if its surroundings show that it's the old one's value.
fn place_wildcards(old_words: [[Piece]], words: [Word], is_alike: Bool) -> List<Bool> {
  pairs = pair_words(old_words, words)
  kept = pairs.filter(((i, j)) => is_kept(old_words[i], words[j]))
  is_related = is_alike or not kept.is_empty()
  was_fixed = fixed_words_that_vary(old_words, words)

  var is_wild = List.filled(words.size, false), doubtful = List<Size>()
  for (i, j) in pairs.filter(((i, _)) => is_wildcard(old_words[i])) {
    has_old_neighbor = kept.any(((k, l)) => (k - i).abs() == 1 and l - j == k - i)
    is_wild[j] = if was_fixed[j] {
      has_old_neighbor and words[j].looks_like_value()
    } else {
      words[j].varies or has_old_neighbor or (is_related and words[j].looks_like_value())
    }

    if not is_wild[j] { doubtful.push(j) }
  }

  // If the words were reordered, a wildcard that lost its place follows the word that varies.
  var spare = old_words.count(word => is_wildcard(word)) - is_wild.count(wild => wild)
  if is_reworded(old_words, words) {
    for j, word in words {
      if spare > 0 and word.varies and not was_fixed[j] and not is_wild[j] {
        is_wild[j] = true
        spare -= 1
      }
    }
  }

  // If words were only exchanged for others, a wildcard stays where it was.
  if is_related and pairs.size == words.size and pairs.size == old_words.size {
    for j in doubtful.first_items(spare) { is_wild[j] = true }
  }

  is_wild
}

// Returns whether each word varies, and is in some run a fixed word that the line has otherwise
// lost. A wildcard there would give up a check, such as a PASS that's sometimes a FAIL.
fn fixed_words_that_vary(old_words: [[Piece]], words: [Word]) -> List<Bool> {
  var lost = Set.of(old_words.map(word => copy word))
  for word in words {
    if not word.varies { _ = lost.swap_remove(pattern.exactly(word.text)) }
  }

  words.map(word => word.varies and word.in_runs.any(text => lost.has(pattern.exactly(text))))
}

fn pair_words(old_words: [[Piece]], words: [Word]) -> List<(Size, Size)> {
  steps = align.align(List.filled(old_words.size, false), words.size, (i, j) => {
    if is_kept(old_words[i], words[j]) { return align.unchanged }
    if not is_wildcard(old_words[i]) { return 1 }

    1
      + (if words[j].varies {
        varying_bonus
      } else if words[j].looks_like_value() {
        value_bonus
      } else {
        0
      })
  })

  steps.filter_map(step => if step is :pair(i, j) { (i, j) } else { none })
}

// False if the line only fails because one of its fixed words has begun to vary.
fn is_reworded(old_words: [[Piece]], words: [Word]) -> Bool {
  if old_words.size != words.size { return true }
  for at, word in words {
    if not word.varies and not pattern.matches(old_words[at], word.text) { return true }
  }

  false
}
