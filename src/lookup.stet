// Finds the printed lines that expected lines match, without trying each one against them all.
import ./expectation { Expected }
import ./terms

// Maps each of the wanted lines to the positions of those that it matches, in order. `among` has
// the positions to look at.
pub fn matches_of(
  wanted: [Expected],
  output: [List<u8>],
  among: [Size],
) -> Map<Expected, List<Size>> {
  var found = Map<Expected, List<Size>>()
  if wanted.is_empty() { return found }

  var having = Map<List<u8>, List<Size>>()
  for line in wanted {
    for term in terms.whole_terms(line.pieces()) { having[term] = [] }
  }

  for j in among {
    for term in terms.split_terms(output[j]) {
      if edit having.get(term) is some(lines) and lines.last() != j { lines.push(j) }
    }
  }

  // A match has all of the line's whole terms, so only those with the rarest one are tried.
  for line in wanted {
    if found.has(line) { continue }
    own = terms.whole_terms(line.pieces())
    rarest = own.min_by(term => having[term].size)
    candidates: [Size] = if rarest is some(term) { having[term] } else { among }
    found[line] = candidates.filter(j => line.matches_line(output[j]))
  }

  found
}
