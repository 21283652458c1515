// The terms of the claims about the computer seeker's part in a round, and why its call names
// somebody, and everyone who has never been caught.
part of play

// The first terms are about the calls that `hide_or_watch` has made so far.
spec fn is_planned_walk(to: Spot) -> Bool {
  last Seeker.plan returned planned and to == planned.spot
}

spec fn is_planned_look(facing: Heading) -> Bool {
  last Seeker.plan returned planned and facing == planned.facing
}

spec fn has_planned_and_noticed_once_a_look() -> Bool {
  Seeker.plan.calls.size == Round.look.calls.size
    and Seeker.notice.calls.size == Round.look.calls.size
}

spec fn is_as_the_look_left_it(glimpsed: Round) -> Bool {
  last Round.look(looked) returned _ and looked == glimpsed
}

spec fn is_of_the_latest_look(glimpse: Glimpse) -> Bool {
  last Round.look(looked) returned _
    and last Round.glimpse(glimpsed) returned latest
    and glimpsed == looked
    and glimpse == latest
}

spec fn is_fresh_or_as_it_last_noticed(planner: Seeker) -> Bool {
  (Seeker.notice never called and last computer_seeker returned fresh and identical(planner, fresh))
    or (last Seeker.notice(noticed) returned _ and identical(planner, noticed))
}

spec fn is_as_it_last_planned(noticer: Seeker) -> Bool {
  last Seeker.plan(planner) returned _ and identical(noticer, planner)
}

spec fn has_just_noticed(caller: Seeker, glimpse: Glimpse) -> Bool {
  last Seeker.notice(noticed, latest) returned _
    and identical(caller, noticed)
    and glimpse == latest
}

spec fn is_round_going_on() -> Bool {
  last Round.look(looked) returned _ and looked.stage is not :over
}

spec fn has_nobody_in_plain_sight(named: [Child]) -> Bool {
  last Round.look(looked) returned _ and every hider in looked.hiders {
    if is_in_plain_sight(looked.seeker, looked.hiders, hider) { not named.has(hider.child) }
  }
}

spec fn has_all_who_were_never_caught(named: [Child]) -> Bool {
  last Round.look(looked) returned _ and every child in Child.all {
    if looked.has_never_caught(child) { named.has(child) }
  }
}

// Whoever has never been caught is free, and the seeker has yet to see them.
spec fn misses_nobody(seeker: Seeker, round: Round) -> Bool {
  round.has_everyone() and seeker.knows_of_everyone() and every hider in round.hiders {
    if round.has_never_caught(hider.child) {
      not hider.is_caught and seeker.has_yet_to_see(hider.child)
    }
  }
}

proof fn a_look_misses_nobody(seeker: Seeker, before: Round, after: Round) {
  require misses_nobody(seeker, before) and follows_a_look(before, after)

  claim misses_nobody(seeker, after)
}

proof fn a_free_child_is_unseen(round: Round, glimpse: Glimpse) {
  require round.has_everyone() and has_nobody_free_in_sight(round.seeker, round.hiders)
  require glimpse == round.glimpse()

  claim every hider in round.hiders {
    if not hider.is_caught { not is_among(hider.child, glimpse.seen) }
  }
}

proof fn a_call_misses_nobody(seeker: Seeker, round: Round, glimpse: Glimpse) {
  require misses_nobody(seeker, round) and any hider in round.hiders { not hider.is_caught }
  require every hider in round.hiders {
    if not hider.is_caught { not is_among(hider.child, glimpse.seen) }
  }

  claim not seeker.quarry(glimpse).is_empty()
  claim every child in Child.all {
    if round.has_never_caught(child) { seeker.quarry(glimpse).has(child) }
  }

  prove every child in Child.all { round.hiders[Int(child)].child == child }
}
