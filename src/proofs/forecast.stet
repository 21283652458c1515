// The terms of the claims about a forecast. They're worked out afresh from the sight lines.
part of forecast

spec fn would_catch(round: Round, look: Pose, at: Size, to: Spot) -> Bool {
  look.has_in_view(to) and every other, cover in round.hiders {
    other == at or not hides(look.spot, cover.figure(), round.hiders[at].child.at(to))
  }
}

pub spec fn is_safe(round: Round, at: Size, to: Spot) -> Bool {
  every look in looks(round.seeker) { not would_catch(round, look, at, to) }
}

pub spec fn is_doomed(round: Round, at: Size, to: Spot) -> Bool {
  every look in looks(round.seeker) { would_catch(round, look, at, to) }
}

pub spec fn covers_a_free_child(round: Round, at: Size, spot: Spot) -> Bool {
  any other, hider in round.hiders {
    other != at
      and not hider.is_caught
      and hides(round.seeker.spot, round.hiders[at].child.at(spot), hider.figure())
  }
}

pub spec fn would_free(round: Round, look: Pose, attempt: Attempt) -> Bool {
  is_within_reach(round.hiders, attempt) and goes_unseen(look, round.hiders, attempt)
}

pub spec fn could_work(round: Round, attempt: Attempt) -> Bool {
  any look in looks(round.seeker) { would_free(round, look, attempt) }
}
