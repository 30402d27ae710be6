const group: List<Text> = ["build", "builds", "building"]

expect leaving(group, Set.of(["building"])) == ["building", "buildings"]
expect leaving(group, Set.of(["build", "builds"])) == ["building", "buildings"]
expect leaving(group + ["buildings"], Set.of(["building"])) == ["building"]
