import ./referee
import ./round { Round, last_turn }
import ./scenes { free, scene, spot, statue, take_goes }

// A seeker in the middle, who has had each of these looks: a way to face, and who was there.
fn seeker_after(playing: [Child], looks: [(Heading, List<Hider>)], seed: Int) -> Seeker {
  var seeker = Seeker.new(Pose { spot: plain.middle, facing: :north }, playing, random.new(seed))
  for (facing, hiders) in looks {
    seeker.notice(Round.new(Pose { spot: plain.middle, facing }, hiders).glimpse())
  }

  seeker
}

// Plays a turn in which no hider steps, but for those that are listed. Returns the seeker's plan.
fn Seeker.search_once(
  edit self,
  edit round: Round,
  steps: [(Child, Spot)] = [],
  rescues: [(Child, Child)] = [],
) -> Pose {
  plan = @plan()
  round.walk(plan.spot)
  take_goes(edit round, steps, rescues)
  _ = round.look(plan.facing)
  @notice(round.glimpse())
  plan
}

// Lets the seeker hunt hiders who never step, and returns its plans until one of them is caught.
fn hunt(take hiders: List<Hider>, seed: Int, turns: Int) -> List<Pose> {
  var round = scene(hiders), plans = List<Pose>()
  var seeker = Seeker.new(round.seeker, round.hiders.map(hider => hider.child), random.new(seed))
  seeker.notice(round.glimpse())
  while plans.size < turns and round.catches.is_empty() {
    plans.push(seeker.search_once(edit round))
  }

  plans
}

test "it soon finds a child who stands in the open" {
  (east, north) = each((0, -6), (8, -1), (-9, -7))
  expect hunt([free(:ada, east, north)], each(1..4), 10).size <= 6
}

// It sweeps the open ground first, and expects hiders to step, so this can take most of a round.
test "it walks around cover to look behind it before the round ends" {
  expect hunt([free(:ada, 0, 4), statue(:gus, 0, 3)], each(1..10), last_turn).size < last_turn
}

test "it does the same wherever an unseen child is" (one: Spot, other: Spot, seed: u8) {
  // They have to start out of view, and apart from the seeker and Gus.
  plans = [one, other].map(spot => {
    ada = free(:ada, spot.east, -max(spot.north.abs(), 1))
    hunt([ada, statue(:gus, 0, 3)], Int(seed), 6)
  })

  both = min(plans[0].size, plans[1].size)
  expect plans[0][..both] == plans[1][..both]
}

test "it hunts a child whom it finds missing" {
  gus = statue(:gus, 0, 3)
  var seeker = seeker_after([:gus], [(:north, [gus]), (:south, []), (:south, [])], each(1..4))
  expect seeker.statues() == [gus]

  var round = scene([free(:gus, each(-4, 4), 1)])
  seeker.notice(round.glimpse())
  expect seeker.statues() == [] and seeker.hunches[0].chances.sum() > 0.999
  while round.stage is not :over { _ = seeker.search_once(edit round) }
  expect round.turn <= 3 and seeker.statues() == round.hiders
}

test "a missing child is no cover, so the one behind them is missed by the same look" {
  (ada, gus) = (statue(:ada, 0, 4), statue(:gus, 0, 2))
  looks: List<(Heading, List<Hider>)> = [(:north, [ada]), (:north, [ada, gus])]
  expect seeker_after([:ada, :gus], looks, 1).statues() == [ada, gus]
  expect seeker_after([:ada, :gus], looks + [(:north, [])], 1).statues() == []
}

test "it keeps off the spot of a child who only seems to be missing" {
  // Gus is out of view, and his shoulder hides Ada.
  (ada, gus) = (statue(:ada, 1, 1), free(:gus, 1, 0))
  seeker = seeker_after([:ada, :gus], [(:north, [ada]), (:north, [ada, gus])], 1)
  expect seeker.statues() == [] and not seeker.places(1).has(ada.spot)
}

test "it walks on a spot again once it's sure that the child has gone" {
  ada = statue(:ada, 0, 1)
  expect not seeker_after([:ada], [(:north, [ada]), (:south, [])], 1).places(1).has(ada.spot)
  expect seeker_after([:ada], [(:north, [ada]), (:north, [])], 1).places(1).has(ada.spot)
  moved = seeker_after([:ada], [(:north, [ada]), (:south, [statue(:ada, 0, -1)])], 1)
  expect moved.places(1).has(ada.spot) and not moved.places(1).has(spot(0, -1))
}

// The seeker has seen everyone caught but Ada. She's behind its back, and beside Ben.
fn before_a_rescue() -> (Round, Seeker) {
  var hiders = Child.all.map(child => statue(child, 2 * Int(child) - 8, 7))
  hiders[0] = free(:ada, 1, -2)
  hiders[1] = statue(:ben, 0, -3)
  round = scene(hiders)
  var seeker = seeker_after(Child.all, [(:south, [hiders[1]])], seed: 1)
  seeker.notice(round.glimpse())
  (round, seeker)
}

// With that seeker's seed, Ada's step takes her into the look that follows the rescue, which
// doesn't see Ben or his old spot.
fn steps_after_the_rescue() -> List<(Child, Spot)> {
  [(:ada, spot(1, -1)), (:ben, spot(each(0, 1), -4))]
}

test "an unseen rescue changes nothing" {
  var (round, seeker) = before_a_rescue()
  var (other_round, other_seeker) = before_a_rescue()

  // Ada frees Ben, and in the other round she stays.
  expect seeker.search_once(edit round, rescues: [(:ada, :ben)])
    == other_seeker.search_once(edit other_round)
  expect not round.hiders[1].is_caught and other_round.hiders[1].is_caught
  expect seeker.quarry(round.glimpse()) == [:ada]
  expect other_seeker.quarry(other_round.glimpse()) == [:ada]

  steps = steps_after_the_rescue()
  expect seeker.search_once(edit round, steps) == other_seeker.search_once(edit other_round, steps)
  expect round.stage == :walk and other_round.stage == :over
}

test "it finds a child who was freed just before it caught the last of the others" {
  var (round, seeker) = before_a_rescue()
  _ = seeker.search_once(edit round, rescues: [(:ada, :ben)])
  _ = seeker.search_once(edit round, steps_after_the_rescue())
  expect not round.seeker.has_in_view(spot(0, -3)) and seeker.statues().size == 7

  while round.stage is not :over { _ = seeker.search_once(edit round) }
  expect round.hiders.all(hider => hider.is_caught) and round.turn <= 8
}

// Ben is on either side in turn, so a seeker who only wanders can't have the luck to face him.
test "it searches on when it remembers catching all seven" {
  (side, east) = each((Heading.west, -4), (Heading.east, 4))
  var hiders = Child.all.map(child => statue(child, 2 * Int(child) - 6, 7))
  hiders[1] = free(:ben, east, -1)
  var round = scene(hiders)
  var seeker = seeker_after(Child.all, [(side, [statue(:ben, east, -1)])], each(1..4))
  seeker.notice(round.glimpse())
  expect seeker.statues().size == 7

  while round.stage is not :over { _ = seeker.search_once(edit round) }
  expect round.hiders[1].is_caught and round.turn <= 2
}

// Whom the seeker is after, once it has had these looks.
fn quarry_after(playing: [Child], looks: [(Heading, List<Hider>)]) -> List<Child> {
  (facing, hiders) = looks.last() else panic("it has to have looked")
  glimpse = Round.new(Pose { spot: plain.middle, facing }, hiders).glimpse()
  seeker_after(playing, looks, 1).quarry(glimpse)
}

test "it's after those whom it hasn't seen, and a freed child only once it finds them missing" {
  (playing, ben) = ([Child.ada, :ben, :gus], statue(:ben, 0, 3))
  var looks: List<(Heading, List<Hider>)> = [(:north, [ben])]
  expect quarry_after(playing, looks) == [:ada, :gus]

  looks.push((:south, [each(ben, free(:ben, 0, 3))]))
  expect quarry_after(playing, looks) == [:ada, :gus]

  looks.push((:north, [free(:ben, 0, -3)]))
  expect quarry_after(playing, looks) == [:ada, :ben, :gus]

  looks.push((:south, [statue(:ben, 0, -3)]))
  expect quarry_after(playing, looks) == [:ada, :gus]
}

test "it's after a caught child who only seems to be missing" {
  // Gus is out of view, and his shoulder hides Ada.
  (ada, gus) = (statue(:ada, 1, 1), free(:gus, 1, 0))
  expect quarry_after([:ada, :gus], [(:north, [ada]), (:north, [ada, gus])]) == [:ada, :gus]
}

test "it overlooks an empty spot in view, if it remembers a caught child who'd hide it" {
  // Both are freed and gone by the last look. Gus's spot is out of view, so he isn't missed.
  (ada, gus) = (statue(:ada, 1, 1), statue(:gus, 1, 0))
  looks: List<(Heading, List<Hider>)> = [(:north, [ada]), (:east, [ada, gus]), (:north, [])]
  expect quarry_after([:ada, :ben, :gus], looks) == [:ben]
}

test "when it remembers catching everyone, it's after all those whom it can't see" {
  (ada, ben, gus) = (statue(:ada, 2, -3), statue(:ben, -2, -3), statue(:gus, 0, 3))
  freed = free(:ben, -2, -3)
  expect quarry_after([:ada, :ben, :gus], [(:south, [ada, ben]), (:north, [ada, freed, gus])])
    == [:ada, :ben]
}

// If it lost track of one, it could walk into them, which would stop the game.
test "it keeps track of the caught and the uncaught, however the hiders wander and rescue" (
  seed: Int,
) {
  var rng = random.new(seed)
  starts = rng.sample(plain.middle.within(2).filter(place => place != plain.middle), 7)
  var round = scene(Child.all.map(child => Hider { child, spot: starts[Int(child)] }))
  var seeker = seeker_after(Child.all, [], seed)
  while round.stage is not :over {
    plan = seeker.plan()
    round.walk(plan.spot)
    while round.stage is :step(at) {
      if rng.below(3) > 0 and rng.choice(round.open_rescues(at)) is some(attempt) {
        round.try_to_free(attempt.captive)
        continue
      }

      open = round.hiders[at].spot.within(1).filter(to => round.step_refusal(at, to) is none)
      round.step(rng.choice(open) else panic("a hider can always stay"))
    }

    _ = round.look(plan.facing)
    seeker.notice(round.glimpse())
    for at, hider in round.hiders {
      if hider.is_caught { expect seeker.hunches[at].last_seen == hider.spot }
    }

    for hunch in seeker.hunches {
      expect (hunch.chances.sum() + hunch.still_caught - 1.0).abs() < 1e-9
    }

    quarry = seeker.quarry(round.glimpse())
    expect round.stage is :over or not quarry.is_empty()
    for hider in round.hiders {
      is_named = quarry.has(hider.child)
      if referee.is_seen(round.seeker, round.hiders, hider) { expect not is_named }
      if round.catches.all(verdict => verdict.child != hider.child) { expect is_named }
    }
  }
}
