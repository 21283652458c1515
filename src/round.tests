import ./scenes { free, scene, scurry, spot, statue }

fn Round.caught(self) -> List<Child> {
  @hiders.filter(hider => hider.is_caught).map(hider => hider.child)
}

fn caught_by_look(take hiders: List<Hider>, facing: Heading) -> List<Child> {
  var round = scene(hiders)
  scurry(edit round, [])
  _ = round.look(facing)
  round.caught()
}

test "only the front of a line is caught, if it's the largest" {
  expect caught_by_look([free(:ada, 0, 6), free(:dev, 0, 4), free(:gus, 0, 2)], :north) == [:gus]
}

test "a smaller child in front hides nobody" {
  expect caught_by_look([free(:ada, 0, 2), free(:gus, 0, 4)], :north) == [:ada, :gus]
}

test "a child in the open is safe until the seeker faces them" {
  expect caught_by_look([free(:ada, 4, 0)], each(:northwest, :north)) == []
  expect caught_by_look([free(:ada, 4, 0)], :northeast) == [:ada]
}

test "a caught child gets no step, and is still cover" {
  var round = scene([free(:ada, 0, 4), statue(:gus, 0, 2)])
  scurry(edit round, [(:gus, spot(1, 2))])
  _ = round.look(:north)
  expect round.hiders[1].spot == spot(0, 2) and round.caught() == [:gus]
}

test "a free hider ducks around the seeker, but a caught one is in the way" {
  var round = scene([free(:ada, 0, 1), statue(:gus, 1, 0)])
  expect round.walk(spot(1, 0)) fails :taken_by(:gus)
  expect round.walk(spot(-seeker_paces - 1, 0)) fails :too_far
  round.walk(spot(0, 1))
  expect round.seeker.spot == spot(0, 1) and round.hiders[0].spot == spot(0, 0)
}

test "a hider can't step too far, or onto anyone" {
  var round = scene([free(:ada, 0, 1), free(:gus, 1, 1)])
  round.walk(spot(0, 0))
  expect round.step(spot(0, 2 + hider_paces)) fails :too_far
  expect round.step(spot(0, 0)) fails :taken_by_seeker
  expect round.step(spot(1, 1)) fails :taken_by(:gus)
  expect round.stage == :step(0)
}

test "the seeker turns an eighth of a circle at most" {
  expect caught_by_look(
    [free(:ada, 0, -4)],
    each(:east, :southeast, :south, :southwest, :west),
  ) fails :turns_too_far
}

test "the round ends when everyone is caught, or after the last turn" {
  (north, turns) = each((4, 1), (-4, 20))
  var round = scene([free(:ada, 0, north)])
  for _ in 0..turns {
    scurry(edit round, [])
    _ = round.look(:north)
  }

  expect round.stage == :over and round.turn == turns
}
