fn places(linked: Str, gap: Size, sentence: Str) -> List<List<Int>> {
  var all = Phrases()
  _ = all.link(linked.words().list().map(form => Text(form)), gap, Grouping())
  words = sentence.words().list().map(form => Grouping().word(form))
  Finder(all, Grouping()).find(words).map(found => found.positions)
}

expect places("pick up", 0, "she picked it up and picks up more") == [[1, 3], [5, 6]]
expect places("pick up", 1, "pick the heavy basket up") == [[0, 4]]
expect places("pick up", 1, "pick a flower and walk up") == []
expect places("pick up", 4, "pick a flower and walk up") == [[0, 5]]
expect places("pick up", 0, "up she picks") == []
expect places("of course", 0, "of the course of course") == [[3, 4]]
expect places("take into account", 1, "take into into a b c account") == [[0, 2, 6]]

type Letter = a | b | c

// This tries every way of going on from `at`.
fn fits_from(rest: [Letter], sentence: [Letter], at: Int, reach: Int) -> Bool {
  next = rest.first() else return true
  any to in at + 1..min(at + 2 + reach, sentence.size) {
    sentence[to] == next and fits_from(rest[1..], sentence, to, reach)
  }
}

test "a phrase is found wherever it fits, and nowhere else" (
  pieces: [Letter; 3],
  sentence: List<Letter>,
  is_loose: Bool,
) {
  reach = if is_loose { 3 } else { 0 }
  found = places(
    pieces.map(letter => letter.name).join(" "),
    reach,
    sentence.map(letter => letter.name).join(" "),
  )
  starts = List.filled_by(sentence.size, at => at)
  expect found.map(positions => positions[0]) == starts.filter(
    at => sentence[at] == pieces[0] and fits_from(pieces[1..], sentence, at, reach)
  )

  for positions in found {
    expect positions.map(at => sentence[at]) == pieces[..]
    expect every i in 1..3 { 0 <= positions[i] - positions[i - 1] - 1 <= reach }
  }
}
