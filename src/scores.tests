import ./scenes { free, play_to_look, scene, spot, statue }

test "creeping scores from five paces in, and double behind cover" {
  (paces, points) = each((1, 5), (2, 4), (5, 1), (6, 0), (18, 0))
  expect points_from(Verdict { child: :ada, paces, fate: :out_of_view }, :ada) == points
  expect points_from(Verdict { child: :ada, paces, fate: :hidden([:gus]) }, :ada) == 2 * points
  expect points_from(Verdict { child: :ada, paces, fate: :caught([]) }, :ada) == 0
}

test "being hidden in view can beat being closer but out of view" {
  expect points_from(Verdict { child: :ada, paces: 3, fate: :hidden([:gus]) }, :ada) == 6
  expect points_from(Verdict { child: :ada, paces: 2, fate: :out_of_view }, :ada) == 4
}

test "cover and traitors are paid, and the points add up from look to look" {
  var scores = Scores.new()
  scores.add(Findings {
    verdicts: [Verdict { child: :ada, paces: 4, fate: :hidden([:dev, :gus]) }],
  })

  scores.add(Findings {
    verdicts: [
      Verdict { child: :ada, paces: 4, fate: :caught([:dev]) },
      Verdict { child: :dev, paces: 3, fate: :hidden([:gus]) },
    ],
  })

  expect Child.all.map(child => scores.total(child)) == [4, 0, 0, 17, 0, 0, 2]
  expect scores.leaders() == [:dev]
}

test "a tie for the lead is shared" {
  var scores = Scores.new()
  scores.add(Findings {
    verdicts: [Verdict { child: :ada, paces: 9, fate: :hidden([:dev, :gus]) }],
  })

  expect scores.leaders() == [:dev, :gus]
}

test "a rescue scores 5 on top of the look's other points, but only if it works" {
  (north, points) = each((-2, 3 + 5), (2, 6))
  var round = scene([free(:ada, 0, north + north.sign()), statue(:gus, 0, north)])
  play_to_look(edit round, rescues: [(:ada, :gus)])
  expect points_at_look(round.look(:north), :ada) == points
}

test "a traitor isn't paid for a rescue, until the child has been caught again without them" {
  var round = scene([free(:ada, 3, 2), free(:gus, 2, 1)])
  play_to_look(edit round, [(:gus, spot(3, 0))])
  expect round.look(:north).verdicts[0].fate == :caught([:gus])
  play_to_look(edit round, [(:gus, spot(4, 1))])
  _ = round.look(:northwest)

  // Gus is out of view at 4 paces each time.
  for points in [2, 2 + 5] {
    play_to_look(edit round, rescues: [(:gus, :ada)])
    expect points_at_look(round.look(:northwest), :gus) == points and not round.hiders[0].is_caught
    play_to_look(edit round)
    expect round.look(:north).verdicts[0].fate == :caught([])
  }
}
