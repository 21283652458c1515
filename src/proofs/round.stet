// The terms of the claims about a round, and the steps of their proofs.
part of round

spec fn nobody_is_caught_or_freed(before: [Hider], after: [Hider]) -> Bool {
  after.size == before.size and every at, hider in after { hider.is_caught == before[at].is_caught }
}

pub spec fn has_same_standing(before: Round, after: Round) -> Bool {
  after.catches == before.catches
    and nobody_is_caught_or_freed(before.hiders, after.hiders)
    and every at, hider in after.hiders { hider.child == before.hiders[at].child }
}

pub spec fn Round.has_everyone(self) -> Bool {
  @hiders.size == Child.all.size and every at, hider in @hiders { Int(hider.child) == at }
}

pub spec fn Round.has_never_caught(self, child: Child) -> Bool {
  every verdict in @catches { verdict.child != child }
}

// This leaves out `paces_to` and the constants above, so that a slip in those can't change it too.
spec fn is_within_a_pace(from: Spot, to: Spot) -> Bool {
  -1 <= to.east - from.east <= 1 and -1 <= to.north - from.north <= 1
}

pub spec fn is_within_reach(hiders: [Hider], attempt: Attempt) -> Bool {
  attempt.rescuer < hiders.size
    and attempt.captive < hiders.size
    and not hiders[attempt.rescuer].is_caught
    and hiders[attempt.captive].is_caught
    and is_within_a_pace(hiders[attempt.rescuer].spot, hiders[attempt.captive].spot)
}

spec fn has_had_go(stage: Stage, at: Int) -> Bool {
  stage is :look or (stage is :step(next) and at < next)
}

// Whether someone tried to free the hider at position `at`, and the look saw neither of them.
spec fn is_rescued(look: Pose, hiders: [Hider], attempts: [Attempt], at: Int) -> Bool {
  any attempt in attempts { attempt.captive == at and goes_unseen(look, hiders, attempt) }
}

pub spec fn goes_unseen(look: Pose, hiders: [Hider], attempt: Attempt) -> Bool {
  every at, hider in hiders {
    if at == attempt.rescuer or at == attempt.captive { not is_in_plain_sight(look, hiders, hider) }
  }
}

spec fn are_free_together(hiders: [Hider], one: Child, other: Child) -> Bool {
  any first in hiders {
    first.child == one and not first.is_caught and any second in hiders {
      second.child == other and not second.is_caught and is_within_a_pace(first.spot, second.spot)
    }
  }
}

pub spec fn has_nobody_free_in_sight(seeker: Pose, hiders: [Hider]) -> Bool {
  every hider in hiders {
    hider.is_caught or not is_in_plain_sight(seeker, hiders, hider)
  }
}

spec fn is_latest_traitor(catches: [Verdict], traitor: Child, victim: Child) -> Bool {
  any at, verdict in catches {
    verdict.child == victim
      and (verdict.fate is :caught(traitors) and traitors.has(traitor))
      and every later in at + 1..catches.size { catches[later].child != victim }
  }
}

// Whether `stage` is the step of the first free hider at or after position `from`, or the look if
// there's none.
spec fn is_next_go(stage: Stage, hiders: [Hider], from: Int) -> Bool {
  match stage {
    :step(next) => from <= next and every at, hider in hiders {
      if from <= at < next { hider.is_caught }
    }
    :look => every at, hider in hiders {
      if from <= at { hider.is_caught }
    }
    :walk | :over => false
  }
}

// The induction behind the claim that a glimpse shows no rescue.
proof fn same_are_seen(one: Round, other: Round, count: Size) {
  require count <= one.hiders.size and one.hiders.size == other.hiders.size
  require every at, hider in one.hiders {
    is_seen(one.seeker, one.hiders, hider) == is_seen(other.seeker, other.hiders, other.hiders[at])
      and if is_seen(one.seeker, one.hiders, hider) { hider == other.hiders[at] }
  }

  claim one.hiders[..count].filter(hider => is_seen(one.seeker, one.hiders, hider))
    == other.hiders[..count].filter(hider => is_seen(other.seeker, other.hiders, hider))

  if count > 0 { same_are_seen(one, other, count - 1) }
}
