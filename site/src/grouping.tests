import ./forms

test "separated forms stay together, and apart from the rest" {
  var grouping = Grouping()
  expect grouping.are_grouped("building", "builds")

  grouping.separate([Separation(["building", "buildings"])])
  expect grouping.are_grouped("building", "buildings") and grouping.are_grouped("build", "builds")
  expect not grouping.are_grouped("building", "builds")
}

test "separating the other side too doesn't bring the two together again" {
  var grouping = Grouping()
  grouping.separate([Separation(["paint"])])
  grouping.separate([Separation(["painting"])])
  grouping.separate([Separation(["paint", "painting"])])
  expect not grouping.are_grouped("paint", "painting")
}

fn Grouping.part(edit self, group: [Text], ticked: [Text]) {
  @separate([forms.separation(group, Set.of(ticked))])
}

test "a separation is between the forms that she was asked about" {
  var grouping = Grouping()
  grouping.part(["suit", "suite"], ["suite"])
  grouping.part(["suit", "suites"], ["suites"])
  made = grouping.separations
  expect made.divide("suit", "suite") and made.divide("suites", "suit")
  expect not made.divide("suite", "suites") and not grouping.are_grouped("suite", "suites")
  expect json.try_decode<Grouping>(json.encode(grouping)) == grouping

  // A tab that still runs an earlier release has to find them.
  expect json.encode(grouping).starts_with(`{"splits":[["suite"],["suites"]],`)
}

test "an earlier release's separation is from every other form of the stem" {
  var grouping = json.decode<Grouping>(`{"splits":[["suite"]]}`)
  if each(false, true) { grouping.part(["suit", "suite"], ["suite"]) }
  made = json.decode<Grouping>(json.encode(grouping)).separations
  expect made.divide("suite", "suits") and not made.divide("suite", "room")
}
