import ./scenes { free, play_to_look, scene, spot, statue }

// A round that starts at a later turn.
pub fn round_at(turn: Int, seeker: Pose, take hiders: List<Hider>) -> Round {
  Round { ..Round.new(seeker, hiders), turn }
}

fn Round.caught(self) -> List<Child> {
  @hiders.filter(hider => hider.is_caught).map(hider => hider.child)
}

fn caught_by_look(take hiders: List<Hider>, facing: Heading) -> List<Child> {
  var round = scene(hiders)
  play_to_look(edit round)
  _ = round.look(facing)
  round.caught()
}

test "only the front of a line is caught, if it's the largest" {
  expect caught_by_look([free(:ada, 0, 6), free(:dev, 0, 4), free(:gus, 0, 2)], :north) == [:gus]
}

test "a smaller child in front hides nobody" {
  expect caught_by_look([free(:ada, 0, 2), free(:gus, 0, 4)], :north) == [:ada, :gus]
}

test "a child in the open is safe until the seeker faces them" {
  expect caught_by_look([free(:ada, 4, 0)], each(:northwest, :north)) == []
  expect caught_by_look([free(:ada, 4, 0)], :northeast) == [:ada]
}

test "a caught child gets no step, and is still cover" {
  var round = scene([free(:ada, 0, 4), statue(:gus, 0, 2)])
  play_to_look(edit round, [(:gus, spot(1, 2))])
  _ = round.look(:north)
  expect round.hiders[1].spot == spot(0, 2) and round.caught() == [:gus]
}

test "a free hider ducks around the seeker, but a caught one is in the way" {
  var round = scene([free(:ada, 0, 1), statue(:gus, 1, 0)])
  expect round.walk(spot(1, 0)) fails :taken_by(:gus)
  expect round.walk(spot(-seeker_paces - 1, 0)) fails :too_far
  round.walk(spot(0, 1))
  expect round.seeker.spot == spot(0, 1) and round.hiders[0].spot == spot(0, 0)
}

test "a hider can't step too far, or onto anyone" {
  var round = scene([free(:ada, 0, 1), free(:gus, 1, 1)])
  round.walk(spot(0, 0))
  expect round.step(spot(0, 2 + hider_paces)) fails :too_far
  expect round.step(spot(0, 0)) fails :taken_by_seeker
  expect round.step(spot(1, 1)) fails :taken_by(:gus)
  expect round.stage == :step(0)
}

test "the seeker turns an eighth of a circle at most" {
  expect caught_by_look(
    [free(:ada, 0, -4)],
    each(:east, :southeast, :south, :southwest, :west),
  ) fails :turns_too_far
}

test "the round ends when everyone is caught, or after the last turn" {
  (north, turns) = each((4, 1), (-4, 20))
  var round = scene([free(:ada, 0, north)])
  for _ in 0..turns {
    play_to_look(edit round)
    _ = round.look(:north)
  }

  expect round.stage == :over and round.turn == turns
}

// Ada tries to free Ben, and the seeker looks north. Returns who's caught after that.
fn caught_after_rescue(take hiders: List<Hider>) -> List<Child> {
  var round = scene(hiders)
  play_to_look(edit round, rescues: [(:ada, :ben)])
  has_worked =
    round.look(:north).rescues == [Rescue { rescuer: :ada, captive: :ben, has_worked: true }]
  expect has_worked == not round.caught().has(:ben)
  round.caught()
}

test "a rescue works out of view, on the very edge of the view, or behind a larger child" {
  expect caught_after_rescue([free(:ada, 1, -3), statue(:ben, 0, -2)]) == []
  expect caught_after_rescue([free(:ada, 2, 0), statue(:ben, 2, 1)]) == []
  expect caught_after_rescue([free(:ada, 0, 4), statue(:ben, 0, 3), statue(:gus, 0, 2)]) == [:gus]
}

test "a rescue fails if the look sees either child" {
  expect caught_after_rescue([free(:ada, 0, 3), statue(:ben, 0, 2)]) == [:ben]
  expect caught_after_rescue([free(:ada, 2, 2), statue(:ben, 2, 1)]) == [:ada, :ben]
}

test "only a caught child who's one pace away can be tried" {
  var round = scene([free(:ada, 1, -2), statue(:ben, 3, -2), free(:cleo, 0, -2), free(:dev, 9, -7)])
  round.walk(spot(0, 0))
  before = copy round
  expect round.try_to_free(0) fails :not_caught(:ada)
  expect round.try_to_free(1) fails :out_of_reach(:ben)
  expect round.try_to_free(2) fails :not_caught(:cleo)
  expect round.try_to_free(3) fails :not_caught(:dev)
  expect round == before and round.open_rescues(0) == []
}

test "a try lasts for one look only" {
  var round = scene([free(:ada, 0, 3), statue(:ben, 0, 2)])
  play_to_look(edit round, rescues: [(:ada, :ben)])
  _ = round.look(:northeast)
  play_to_look(edit round)
  expect round.look(:east).rescues == [] and round.caught() == [:ben]
}

test "a freed child steps in the next turn, and can be caught and freed again" {
  var round = scene([free(:ada, 2, 0), statue(:gus, 3, 1)])
  for to in [spot(2, 1), spot(3, 1), spot(2, 1)] {
    play_to_look(edit round, rescues: [(:ada, :gus)])
    _ = round.look(:northwest)
    expect round.caught() == []
    play_to_look(edit round)
    _ = round.look(:north)

    // Ada slips out of view while Gus is caught, and comes back as the seeker turns away.
    play_to_look(edit round, [(:ada, spot(2, -1)), (:gus, to)])
    _ = round.look(:northeast)
    expect round.caught() == [:gus] and round.hiders[1].spot == to
    play_to_look(edit round, [(:ada, spot(2, 0))])
    _ = round.look(:north)
  }
}
