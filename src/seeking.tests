import ./round { last_turn }
import ./scenes { free, scene, scurry, statue }

// Lets the seeker hunt hiders who never step, and returns its plans until one of them is caught.
fn hunt(take hiders: List<Hider>, seed: Int, turns: Int) -> List<Pose> {
  var round = scene(hiders), plans = List<Pose>()
  var seeker = Seeker.new(round.seeker, round.hiders.map(hider => hider.child), random.new(seed))
  seeker.notice(round.glimpse())
  while plans.size < turns {
    plan = seeker.plan()
    plans.push(plan)
    round.walk(plan.spot)
    while round.stage is :step(at) { round.step(round.hiders[at].spot) }
    if round.look(plan.facing).verdicts.any(verdict => verdict.fate is :caught(_)) { break }
    seeker.notice(round.glimpse())
  }

  plans
}

test "it soon finds a child who stands in the open" {
  (east, north) = each((0, -6), (8, -1), (-9, -7))
  expect hunt([free(:ada, east, north)], each(1..4), 10).size <= 6
}

// It sweeps the open ground first, and expects hiders to step, so this can take most of a round.
test "it walks around cover to look behind it before the round ends" {
  expect hunt([free(:ada, 0, 4), statue(:gus, 0, 3)], each(1..10), last_turn).size < last_turn
}

test "it does the same wherever an unseen child is" (one: Spot, other: Spot, seed: u8) {
  // They have to start out of view, and apart from the seeker and Gus.
  plans = [one, other].map(spot => {
    ada = free(:ada, spot.east, -max(spot.north.abs(), 1))
    hunt([ada, statue(:gus, 0, 3)], Int(seed), 6)
  })

  both = min(plans[0].size, plans[1].size)
  expect plans[0][..both] == plans[1][..both]
}
