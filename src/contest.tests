import ./referee

// A contest that starts with the seven hiders where they're given, and the seeker in the middle.
pub fn staged(take hiders: List<Hider>) -> Contest {
  Contest { ..Contest.new(0), round: Round.new(first_pose, hiders) }
}

// Plays a turn with computer hiders, and has the referee check it.
fn Contest.play_refereed_turn(edit self, plan: Pose) {
  start = copy @round.hiders
  @walk(plan.spot)
  before_steps = copy @round.hiders
  @scurry(none)
  lineup = copy @round.hiders
  attempts = copy @round.attempts
  found = @look(plan.facing)

  expect found.verdicts.map(verdict => (verdict.child, verdict.fate))
    == lineup
      .filter(hider => not hider.is_caught)
      .map(hider => (hider.child, referee.fate(plan, before_steps, lineup, hider)))
  for at, hider in @round.hiders {
    if start[at].is_caught { expect hider.spot == start[at].spot }
    is_seen = referee.fate(plan, before_steps, lineup, hider) is :caught(_)
    is_freed = attempts.any(attempt => {
      rescuer = lineup[attempt.rescuer]
      attempt.captive == at
        and referee.can_try_to_free(rescuer, lineup[at])
        and not referee.spoils_rescue(plan, lineup, rescuer, lineup[at])
    })

    expect hider.is_caught == ((start[at].is_caught and not is_freed) or is_seen)
    expect @round.glimpse().seen.has(hider) == is_seen
  }
}

test "computer children play a round to its end without a refused move" {
  seed = each(-1, 0, 1, 2, 3, Int.max_value())
  var contest = Contest.new(seed), seeker = computer_seeker(seed)
  while contest.round.stage is not :over {
    contest.play_refereed_turn(seeker.plan())
    seeker.notice(contest.round.glimpse())
  }

  expect contest.round.turn == 20 or contest.round.hiders.all(hider => hider.is_caught)
}

test "the referee agrees, however the seeker wanders" (seed: Int, moves: List<(Heading, Heading)>) {
  var contest = Contest.new(seed)
  for (way, wish) in moves {
    if contest.round.stage is :over { break }
    Pose { spot, facing } = contest.round.seeker
    to = plain.spot_at(spot.east + way.eastward, spot.north + way.northward) else spot
    contest.play_refereed_turn(Pose {
      spot: if contest.round.walk_refusal(to) is none { to } else { spot },
      facing: if round.can_swivel(facing, wish) { wish } else { facing },
    })
  }
}

test "no first look reaches a starting spot" {
  for eye in middle.within(round.seeker_paces) {
    for look in round.looks(Pose { ..first_pose, spot: eye }) {
      expect not plain.spots.any(spot => is_starting_spot(spot) and look.has_in_view(spot))
    }
  }
}
