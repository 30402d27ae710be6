import ./separations { Separation }

test "linking another form of a phrase marks the same phrase again" {
  var phrases = Phrases()
  name = phrases.link(["pick", "up"], 0, Grouping())
  phrases.write_meaning(name, "recoger")
  phrases.set_known(name, true)

  expect phrases.link(["picked", "up"], 5, Grouping()) == name
  expect phrases.all.values() == [Phrase { widest_gap: 5, is_separable: true, meaning: "recoger" }]
}

test "a phrase with a separated form is another phrase" {
  var phrases = Phrases(), grouping = Grouping()
  grouping.separate([Separation(["building"])])
  _ = phrases.link(["build", "up"], 0, grouping)
  expect phrases.link(["building", "up"], 0, grouping) == ["building", "up"]
}

test "a phrase with no meaning takes a backup's, from any form, and nothing else of it" {
  var backup = Phrases(), phrases = Phrases()
  for (verb, meaning) in [("pick", "recoger"), ("give", "dar")] {
    name = backup.link([verb, "up"], 5, Grouping())
    backup.write_meaning(name, meaning)
    backup.set_known(name, true)
  }

  _ = phrases.link(["picked", "up"], 0, Grouping())
  phrases.write_meaning(phrases.link(["give", "up"], 0, Grouping()), "rendirse")
  phrases.merge(backup, Grouping())
  expect phrases.all.keys() == [["picked", "up"], ["give", "up"]]
  expect phrases.all.values()
    == ["recoger", "rendirse"].map(meaning => Phrase { is_separable: true, meaning })
}
