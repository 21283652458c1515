// The terms of the claims about a computer hider's move. It's judged at their go, over the looks
// that are open to the seeker, and supposing that nobody else moves.
part of hiding

// A try at a rescue counts as staying put.
spec fn destination(round: Round, at: Size, move: Move) -> Spot {
  if move is :step(to) { to } else { round.hiders[at].spot }
}

spec fn has_safe_move(round: Round, at: Size) -> Bool {
  any to: Spot {
    round.step_refusal(at, to) is none and is_safe(round, at, to)
  }
}

// It's the last turn, they're the only free child, and they have a safe move.
pub spec fn can_save_the_round(round: Round, at: Size) -> Bool {
  round.turn == 20
    and has_safe_move(round, at)
    and every other, hider in round.hiders { hider.is_caught == (other != at) }
}

spec fn risks_the_round(round: Round, at: Size, to: Spot) -> Bool {
  can_save_the_round(round, at) and not is_safe(round, at, to)
}

// They could be safe, but go where they're sure to be caught, and are nobody's cover before or
// after.
spec fn is_vain_sacrifice(round: Round, at: Size, to: Spot) -> Bool {
  has_safe_move(round, at)
    and is_doomed(round, at, to)
    and not covers_a_free_child(round, at, round.hiders[at].spot)
    and not covers_a_free_child(round, at, to)
}

spec fn could_rescue(round: Round, at: Size) -> Bool {
  any attempt: Attempt { attempt.rescuer == at and could_work(round, attempt) }
}

// One look that would allow it is enough for a loyal child, and the others need all three.
spec fn is_worth_trying(round: Round, attempt: Attempt, temper: Temper) -> Bool {
  could_work(round, attempt)
    and (temper is :loyal or every look in looks(round.seeker) { would_free(round, look, attempt) })
}
