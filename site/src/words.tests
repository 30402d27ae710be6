import ./glossary { Glossary }

test "a mark shows on every form of the word" {
  var words = Words()
  words.set_standing("carried", :marked)
  expect words.standing("carries") == :marked
  expect words.standing("car") == :new

  words.set_standing("carry", :known)
  expect words.standing("carried") == :known
}

test "reading past a marked word doesn't make it known, in any form" {
  var words = Words()
  words.set_standing("goat", :marked)
  added = words.read_past(["the", "goats", "jump", "jumped"])
  expect added == Set.of(["the", "jump", "jumped"]) and words.standing("goats") == :marked
  expect Glossary(words).known_count() == 2

  words.take_back(added)
  expect Glossary(words).known_count() == 0
}

test "a form that was known only through its group is new again once it's separated" {
  var words = Words()
  _ = words.read_past(["mean", "means"])
  expect words.standing("meaning") == :known
  words.separate(Separation(["meaning"]))
  expect words.standing("meaning") == :new and words.standing("mean") == :known
}

test "a mark leaves with the form that it was made on" {
  var words = Words()
  _ = words.read_past(["park"])
  words.set_standing("parking", :marked)
  expect words.standing("park") == :marked and Glossary(words).known_count() == 0

  words.separate(Separation(["parking"]))
  expect words.standing("parking") == :marked
  expect words.standing("park") == :known
}

test "an old backup doesn't undo what she has done since" {
  var earlier = Words()
  earlier.set_standing("goat", :marked)
  earlier.set_standing("rain", :known)

  var words = copy earlier
  words.set_standing("goats", :known)
  words.set_standing("rain", :marked)
  words.separate(Separation(["parking"]))
  words.merge_all_but_joins(earlier)
  expect words.standing("goat") == :known
  expect words.standing("rain") == :marked and not words.grouping.are_grouped("park", "parking")
}

test "a joined word is marked if either was, or else known if either was" {
  var words = Words()
  both = [each(Standing.all), each(Standing.all)]
  words.set_standing("gives", both[0])
  words.set_standing("gave", both[1])
  words.join(Join { form: "gave", other: "give" })
  expect words.standing(each("giving", "gave"))
    == if both.has(:marked) { :marked } else if both.has(:known) { :known } else { :new }
}
