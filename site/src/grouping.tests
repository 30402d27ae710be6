test "separated forms stay together, and apart from the rest" {
  var grouping = Grouping()
  expect grouping.are_grouped("building", "builds")

  grouping.separate(["building", "buildings"])
  expect grouping.are_grouped("building", "buildings") and grouping.are_grouped("build", "builds")
  expect not grouping.are_grouped("building", "builds")
}

test "separating the other side too doesn't bring the two together again" {
  var grouping = Grouping()
  grouping.separate(["paint"])
  grouping.separate(["painting"])
  grouping.separate(["paint", "painting"])
  expect not grouping.are_grouped("paint", "painting")
}
