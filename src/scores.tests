test "creeping scores from five paces in, and double behind cover" {
  (paces, points) = each((1, 5), (2, 4), (5, 1), (6, 0), (18, 0))
  expect points_from(Verdict { child: :ada, paces, fate: :out_of_view }, :ada) == points
  expect points_from(Verdict { child: :ada, paces, fate: :hidden([:gus]) }, :ada) == 2 * points
  expect points_from(Verdict { child: :ada, paces, fate: :caught([]) }, :ada) == 0
}

test "being hidden in view can beat being closer but out of view" {
  expect points_from(Verdict { child: :ada, paces: 3, fate: :hidden([:gus]) }, :ada) == 6
  expect points_from(Verdict { child: :ada, paces: 2, fate: :out_of_view }, :ada) == 4
}

test "cover and traitors are paid, and the points add up from look to look" {
  var scores = Scores.new()
  scores.add([Verdict { child: :ada, paces: 4, fate: :hidden([:dev, :gus]) }])
  scores.add([
    Verdict { child: :ada, paces: 4, fate: :caught([:dev]) },
    Verdict { child: :dev, paces: 3, fate: :hidden([:gus]) },
  ])
  expect Child.all.map(child => scores.total(child)) == [4, 0, 0, 17, 0, 0, 2]
  expect scores.leaders() == [:dev]
}

test "a tie for the lead is shared" {
  var scores = Scores.new()
  scores.add([Verdict { child: :ada, paces: 9, fate: :hidden([:dev, :gus]) }])
  expect scores.leaders() == [:dev, :gus]
}
