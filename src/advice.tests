import ./scenes { free, scene, statue }

test "the advice covers each step" {
  var round = scene([free(:ada, 2, 7), free(:dev, 2, 6), statue(:gus, 0, 4)])
  round.walk(round.seeker.spot)
  round.step(round.hiders[0].spot)
  expect describe_steps(round, 1) == [
    "n    -",
    "ne   +0  risk 2/3, exposes A",
    "e    +0  risk 2/3, exposes A",
    "se   +1  risk 2/3, exposes A",
    "s    +1  risk 2/3",
    "sw   +2  behind G",
    "w    +0  behind G, exposes A",
    "nw   +0  behind G, exposes A",
    "stay +0  risk 2/3",
  ]
}

test "straight ahead there's no escape, and straight behind no danger" {
  (north, expected) = each((3, "stay     seen for sure"), (-3, "stay +3  out of view"))
  var round = scene([free(:ada, 0, north)])
  round.walk(round.seeker.spot)
  expect describe_steps(round, 0).last() == expected
}
