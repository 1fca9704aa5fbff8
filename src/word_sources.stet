// Guesses which word of a reworded line gets each wildcard of the line that it replaces. It first
// decides which words are wild, and then whose wildcard each of those gets.
import diff
import ./align
import ./inner
import ./pattern { Piece }
import ./terms

// What draws a wildcard to one word and not another. Both are less than an insertion costs, so a
// wildcard isn't pulled out of a run of words that line up one for one.
const varying_bonus = 6
const value_bonus = 3

// A full search takes a cell for each old word, times how many more or fewer were printed.
const max_cells_for_full_search = 20_000_000

const punctuation = ascii_set(`.,:;!?()[]"'`)

// A word of an expected line. A wildcard is a lone star, or a word with an inner star that isn't
// kept, and so is placed as a lone one would be. Any other word is fixed.
data OldWord { written: [Piece], is_wildcard: Bool }

// `kept` has the stand-ins of the words with an inner star that are kept.
fn old_words_of(written: [[Piece]], kept: Set<List<u8>>) -> List<OldWord> {
  written.map(word => OldWord {
    written: word,
    is_wildcard: word is [:star]
      or (inner.has_inner_star(word) and not kept.has(pattern.stand_in(word))),
  })
}

fn OldWord.stand_in(self) -> List<u8> {
  if @is_wildcard { pattern.stand_in([:star]) } else { pattern.stand_in(@written) }
}

// A word of the printed line. `in_runs` is what the runs have in its place. `kept_from` is the old
// word with an inner star that's kept for it, if there is one.
data Word { text: [u8], varies: Bool, in_runs: List<[u8]>, kept_from: Size? }

// Values, which are numbers and paths, are what wildcards usually stand for.
type Kind = value | plain

fn kind_of(text: [u8]) -> Kind {
  if text.any(byte => byte.is_digit() or byte == '/') { :value } else { :plain }
}

fn kinds_of(texts: [List<u8>]) -> Set<Kind> { Set.of(texts.map(text => kind_of(text))) }

fn Word.looks_like_value(self) -> Bool { kind_of(@text) == :value }

// Whether the word could be a fixed word of one of these kinds, which has begun to vary.
fn Word.may_replace(self, fixed: Set<Kind>) -> Bool {
  @varies and @in_runs.any(text => fixed.has(kind_of(text)))
}

// All that's known about an old line and the printed one that replaces it.
data Rewording {
  old_words: List<OldWord>,
  words: List<Word>,
  pairs: List<(Size, Size)>,     // The positions of each old word and the printed one in its place.
  unchanged: Set<(Size, Size)>,  // The pairs in which a fixed word is still printed.
  lost: List<List<u8>>,          // The fixed words that the runs don't all print any more.
  rivals: Set<Kind>,             // The kinds of word that are lost with a line that has gone.
  is_related: Bool,              // Whether the lines are alike, or have an unchanged word.
}

// For each printed word, returns the old word whose wildcards go to it. `gone` has the words of the
// expected lines beside this one that nothing replaces.
pub fn find(
  written: [[Piece]],
  line: [u8],
  counterparts: [[u8]],
  gone: [List<[Piece]>],
  is_alike: Bool,
) -> List<Size?> {
  printed = split_line(line)

  // A word that's kept counts as a fixed word, which every run prints as its stand-in.
  kept = inner.kept_words(written, printed)
  stand_ins = Map.of_pairs(kept.map((j, i) => (j, pattern.stand_in(written[i]))))
  others = counterparts.map(other => split_line(other))
  var words = List<Word>()
  for j, text in printed {
    words.push(Word {
      text: if stand_ins.get(j) is some(stand_in) { stand_in } else { text },
      varies: not kept.has(j) and others.any(other => other.get(j) != text),
      in_runs: others.filter_map(other => other.get(j)),
      kept_from: kept.get(j),
    })
  }

  fixed = Set.of(stand_ins.values())
  old_words = old_words_of(written, fixed)
  gone_words = gone.map(each => old_words_of(each, fixed))
  pairs = pair_words(old_words, words)
  unchanged = Set.of(pairs.filter(((i, j)) => is_unchanged(old_words[i], words[j])))
  rewording = Rewording {
    lost: lost_words(old_words, words),
    rivals: rival_kinds(old_words, gone_words, words),
    is_related: is_alike or not unchanged.is_empty(),
    old_words,
    words,
    pairs,
    unchanged,
  }

  rewording.sources_of(rewording.wild_words())
}

// Returns whether each word is to be a wildcard. One in the wrong place would loosen the test, so
// a word needs one of three reasons. The later ones only get the wildcards that are still spare.
fn Rewording.wild_words(self) -> List<Bool> {
  var is_wild = List.filled(@words.size, false)
  var spare = @old_words.count(word => word.is_wildcard)

  (values, doubtful) = @split_by_evidence()
  give_wildcards(edit is_wild, edit spare, values)
  give_wildcards(edit is_wild, edit spare, @free_to_follow().filter(j => not is_wild[j]))

  // A word that the second reason has made wild uses up another spare here.
  give_wildcards(edit is_wild, edit spare, @only_in_place(doubtful))
  is_wild
}

fn give_wildcards(edit is_wild: [Bool], edit spare: Int, candidates: [Size]) {
  for j in candidates.first_items(spare) {
    is_wild[j] = true
    spare -= 1
  }
}

// The first reason: a word is in a wildcard's place, and its surroundings show that it's that one's
// value, or it varies and can't be a fixed word that has begun to, such as a count of failures.
// Returns those words, and then the others that are in a wildcard's place.
fn Rewording.split_by_evidence(self) -> (List<Size>, List<Size>) {
  lost_texts = Set.of(@lost)
  unreplaced = without(@lost, exchanged_words(@old_words, @words, @pairs))
  unreplaced_kinds = kinds_of(unreplaced).union(@rivals)

  var values = List<Size>(), doubtful = List<Size>()
  for (i, j) in @pairs {
    word = @words[j]
    if not @old_words[i].is_wildcard or word.kept_from is not none { continue }

    has_old_neighbor =
      (i > 0 and j > 0 and @unchanged.has((i - 1, j - 1))) or @unchanged.has((i + 1, j + 1))
    is_value = if not word.varies {
      has_old_neighbor or (@is_related and word.looks_like_value())
    } else if word.in_runs.any(text => lost_texts.has(bare(text))) {
      has_old_neighbor and word.looks_like_value()
    } else {
      has_old_neighbor or not word.may_replace(unreplaced_kinds)
    }

    if is_value { values.push(j) } else { doubtful.push(j) }
  }

  (values, doubtful)
}

// The second: if the words were reordered, a wildcard that lost its place follows a word that
// varies. Then positions say nothing about which fixed words were exchanged, so all count as lost.
fn Rewording.free_to_follow(self) -> List<Size> {
  var found = List<Size>()
  if not is_reworded(@old_words, @words) { return found }

  lost_kinds = kinds_of(@lost).union(@rivals)
  for j, word in @words {
    if word.varies and not word.may_replace(lost_kinds) { found.push(j) }
  }

  found
}

// The third: if words were only exchanged for others, a wildcard stays where it was.
fn Rewording.only_in_place(self, doubtful: [Size]) -> List<Size> {
  if not @is_related or @pairs.size != @words.size or @pairs.size != @old_words.size { return [] }

  doubtful.filter(j => not @words[j].may_replace(@rivals))
}

// A wild word has the wildcard that it's paired with, and the rest take the spare ones, in order.
// So far all wildcards are alike, but one with an inner star has terms that may show its word.
fn Rewording.sources_of(self, is_wild: [Bool]) -> List<Size?> {
  var sources = @words.map(word => word.kept_from)
  var is_spare = @old_words.map(word => word.is_wildcard)
  for (i, j) in @pairs {
    if is_wild[j] and is_spare[i] {
      sources[j] = i
      is_spare[i] = false
    }
  }

  var next = 0
  for j, wild in is_wild {
    if not wild or sources[j] is not none { continue }
    while not is_spare[next] { next += 1 }
    sources[j] = next
    is_spare[next] = false
  }

  for i, word in @old_words {
    if not inner.has_inner_star(word.written) { continue }
    own = sources.find(i)
    if own is some(j) and not drops_stars_unnoticed(word, @words[j]) { continue }
    better = @word_with_term_of(word, sources) else continue
    if own is some(j) { sources[j] = none }
    sources[better] = i
  }

  sources
}

// If the word varied, the runs would disagree about it.
fn drops_stars_unnoticed(old_word: OldWord, word: Word) -> Bool {
  not word.varies and not inner.carry(old_word.written, word.text).has(:star)
}

// Finds a varying word with one of the old word's terms, whose wildcard has nothing to show for it.
// Left there, that wildcard would hide text that was checked, and has begun to vary.
fn Rewording.word_with_term_of(self, old_word: OldWord, sources: [Size?]) -> Size? {
  for j, word in @words {
    holder = sources[j] else continue
    if word.varies
        and terms.shares_term(old_word.written, word.text)
        and not terms.shares_term(@old_words[holder].written, word.text)
        and not is_beside_old_neighbor(@old_words, holder, @words, j) {
      return j
    }
  }

  none
}

fn is_beside_old_neighbor(old_words: [OldWord], i: Size, words: [Word], j: Size) -> Bool {
  [-1, 1].any(step => {
    old_words.get(i + step) is some(old_word)
      and words.get(j + step) is some(word)
      and is_unchanged(old_word, word)
  })
}

fn split_line(line: [u8]) -> List<[u8]> {
  line.split_where(byte => pattern.is_blank(byte)).filter(word => not word.is_empty())
}

// A word is still the same word with another case, or other punctuation around it.
fn bare(text: [u8]) -> List<u8> { text.trim_chars(punctuation).lower_ascii() }

fn is_unchanged(old_word: OldWord, word: Word) -> Bool {
  not old_word.is_wildcard and not word.varies and pattern.matches(old_word.written, word.text)
}

fn fixed_words(old_words: [OldWord]) -> List<List<u8>> {
  old_words.filter(word => not word.is_wildcard).map(word => bare(word.stand_in()))
}

fn steady_words(words: [Word]) -> List<List<u8>> {
  words.filter(word => not word.varies).map(word => bare(word.text))
}

// Returns the fixed words that the runs don't all print any more.
fn lost_words(old_words: [OldWord], words: [Word]) -> List<List<u8>> {
  without(fixed_words(old_words), steady_words(words))
}

// Returns the fixed words in whose place all the runs print a new word of the same kind.
fn exchanged_words(old_words: [OldWord], words: [Word], pairs: [(Size, Size)]) -> List<List<u8>> {
  gained = Set.of(without(steady_words(words), fixed_words(old_words)))
  pairs.filter_map(((i, j)) => {
    if old_words[i].is_wildcard or words[j].varies { return none }
    before = bare(old_words[i].stand_in())
    after = bare(words[j].text)
    if gained.has(after) and kind_of(after) == kind_of(before) { before } else { none }
  })
}

// Each of `others` takes away just one word, so a line can lose one of its two zeros.
fn without(texts: [List<u8>], others: [List<u8>]) -> List<List<u8>> {
  var counts = Map<List<u8>, Int>()
  for text in others { counts.increment(text) }

  var left = List<List<u8>>()
  for text in texts {
    edit count = counts.get_or_insert(text, 0)
    if count > 0 { count -= 1 } else { left.push(text) }
  }

  left
}

// The printed line may as well replace a line that has gone, if it has as many of that one's fixed
// words. Returns the kinds of the words that such lines have lost.
fn rival_kinds(old_words: [OldWord], gone: [List<OldWord>], words: [Word]) -> Set<Kind> {
  if gone.is_empty() { return Set() }

  shared = shared_count(old_words, words)
  var kinds = Set<Kind>()
  for rival in gone {
    if shared_count(rival, words) >= shared { kinds.add_all(kinds_of(lost_words(rival, words))) }
  }

  kinds
}

fn shared_count(old_words: [OldWord], words: [Word]) -> Int {
  fixed_words(old_words).size - lost_words(old_words, words).size
}

fn pair_words(old_words: [OldWord], words: [Word]) -> List<(Size, Size)> {
  was_value = old_words.map(word => kind_of(word.stand_in()) == :value)
  steps = if old_words.size * (words.size - old_words.size).abs() <= max_cells_for_full_search {
    align.align(List.filled(old_words.size, false), words.size, (i, j) => {
      pair_score(old_words[i], was_value[i], words[j])
    })
  } else {
    align.align_near(same_words(old_words, words), old_words.size, words.size, (i, j) => {
      pair_score(old_words[i], was_value[i], words[j])
    })
  }

  steps.filter_map(step => if step is :pair(i, j) { (i, j) } else { none })
}

fn pair_score(old_word: OldWord, was_value: Bool, word: Word) -> Int {
  if is_unchanged(old_word, word) { return align.unchanged }

  // A fixed value goes with its new value, and not with some other word.
  if was_value and not word.varies and word.looks_like_value() { return 2 }
  if not old_word.is_wildcard { return 1 }

  1 + (if word.varies { varying_bonus } else if word.looks_like_value() { value_bonus } else { 0 })
}

// Returns the words that an ordinary diff finds unchanged.
fn same_words(old_words: [OldWord], words: [Word]) -> List<(Size, Size)> {
  diff.items(old_words.map(word => word.stand_in()), words.map(word => copy word.text))
    .filter_map(change => if change is :same(i, j) { (i, j) } else { none })
}

// False if the line only fails because one of its fixed words has begun to vary.
fn is_reworded(old_words: [OldWord], words: [Word]) -> Bool {
  if old_words.size != words.size { return true }
  for at, word in words {
    if word.varies or old_words[at].is_wildcard { continue }
    if not is_unchanged(old_words[at], word) { return true }
  }

  false
}
