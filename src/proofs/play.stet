// Why the computer seeker's call names somebody, and everyone who has never been caught.
part of play

// Whoever has never been caught is free, and the seeker has yet to see them.
spec fn misses_nobody(seeker: Seeker, round: Round) -> Bool {
  round.has_everyone() and seeker.knows_of_everyone() and every hider in round.hiders {
    if round.has_never_caught(hider.child) {
      not hider.is_caught and seeker.has_yet_to_see(hider.child)
    }
  }
}

proof fn a_free_child_is_unseen(round: Round, glimpse: Glimpse) {
  require round.has_everyone() and has_nobody_free_in_sight(round.seeker, round.hiders)
  require glimpse == round.glimpse()

  claim every hider in round.hiders {
    if not hider.is_caught { not is_among(hider.child, glimpse.seen) }
  }
}

proof fn a_call_misses_nobody(seeker: Seeker, round: Round, glimpse: Glimpse) {
  require misses_nobody(seeker, round) and any hider in round.hiders { not hider.is_caught }
  require every hider in round.hiders {
    if not hider.is_caught { not is_among(hider.child, glimpse.seen) }
  }

  claim not seeker.quarry(glimpse).is_empty()
  claim every child in Child.all {
    if round.has_never_caught(child) { seeker.quarry(glimpse).has(child) }
  }

  prove every child in Child.all { round.hiders[Int(child)].child == child }
}
