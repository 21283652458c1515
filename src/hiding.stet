// The computer hiders. They can see everyone, and work out the sight lines for each step that they
// could take. They don't know which way the seeker will look, or who'll sidestep.
part proofs/hiding

import random
import ./children { Child, Hider }
import ./plain { Spot }
import ./round { Attempt, Round, goes_unseen, hider_paces, is_within_reach, last_turn, looks }
import ./scores { betrayal_points, creeping_points, reward, shelter_points }
import ./sight { Figure, Pose, hides }
import ./verdicts { is_covered, is_seen }

// `fear` is how many points a child would give to stay free for each turn that's left, and `spite`
// is how much a betrayal's points are worth to them. `devotion` is how many points they'd give to
// see another child freed, and they don't bother with a rescue unless `odds` of the looks allow it.
pub table Temper | fear: F64 | spite: F64 | devotion: F64 | odds: Int {
  timid          | 8.0       | 0.0        | 0.0           | 3
  loyal          | 4.0       | -1.0       | 40.0          | 1
  bold           | 1.5       | 0.5        | 0.0           | 3
  sly            | 4.0       | 2.0        | 0.0           | 3
}

pub type Move = step(Spot) | free(Child)

// A hider who stays put tries a rescue too, if there's one that's worth their while. A loyal one
// stays put for it, whatever a step would be worth, unless that would throw the round away.
pub fn choose_move(round: Round, at: Size, temper: Temper, edit rng: random.Rng) -> Move {
  require round.stage == :step(at)

  claim not risks_the_round(round, at, destination(round, at, result))
  claim not is_vain_sacrifice(round, at, destination(round, at, result))
  claim if temper is :loyal and could_rescue(round, at) {
    result is :free(_) or risks_the_round(round, at, round.hiders[at].spot)
  }

  claim if result is :free(child) {
    any captive, hider in round.hiders {
      hider.child == child and is_worth_trying(round, Attempt { rescuer: at, captive }, temper)
    }
  }

  here = round.hiders[at].spot
  to = choose_step(round, at, temper, edit rng)
  would_stay = to == here or (temper is :loyal and sensible_steps(round, at).has(here))
  if would_stay and best_rescue(round, at, temper) is some((attempt, _)) {
    return :free(round.hiders[attempt.captive].child)
  }

  :step(to)
}

// Chooses a step for the hider at position `at`.
pub fn choose_step(round: Round, at: Size, temper: Temper, edit rng: random.Rng) -> Spot {
  require round.stage == :step(at)

  claim round.step_refusal(at, result) is none
  claim sensible_steps(round, at).has(result)

  sensible = sensible_steps(round, at)
  var best = sensible[0], best_worth = -F64.infinity()
  for to in open_steps(round, at) {
    // Every open step draws its luck, so that ruling one out doesn't shift the draws that follow.
    worth = step_worth(round, at, to, temper) + 0.5 * rng.float()
    if sensible.has(to) and worth > best_worth { (best, best_worth) = (to, worth) }
  }

  best
}

// These include staying put.
fn open_steps(round: Round, at: Size) -> List<Spot> {
  claim every to: Spot { result.has(to) == (round.step_refusal(at, to) is none) }

  round.hiders[at].spot.within(hider_paces).filter(to => round.step_refusal(at, to) is none)
}

// The open steps that don't throw the round away. Temper and luck only choose among these.
fn sensible_steps(round: Round, at: Size) -> List<Spot> {
  require round.stage == :step(at)

  claim not result.is_empty()
  claim every to in result { round.step_refusal(at, to) is none }
  claim every to in result { not risks_the_round(round, at, to) }
  claim every to in result { not is_vain_sacrifice(round, at, to) }

  spec here = round.hiders[at].spot
  claim result.has(here) or risks_the_round(round, at, here) or is_doomed(round, at, here)

  open = open_steps(round, at)
  safe = open.filter(to => risk(round, at, to) == 0)
  if safe.is_empty() { return open }

  is_last_free = every other, hider in round.hiders { other == at or hider.is_caught }
  if is_last_free and round.turn == last_turn { return safe }

  for_sure = looks(round.seeker).size
  open.filter(to => risk(round, at, to) < for_sure or hides_or_betrays(round, at, to))
}

// How many of the looks would catch the hider at that spot, if nobody else moves.
fn risk(round: Round, at: Size, to: Spot) -> Int {
  claim (result == 0) == is_safe(round, at, to)
  claim (result < looks(round.seeker).size) == not is_doomed(round, at, to)

  lineup = after_step(round, at, to)
  looks(round.seeker).count(look => is_seen(look, lineup, lineup[at]))
}

// Whether the step would hide or betray a free child at any of the looks, if nobody else moves.
fn hides_or_betrays(round: Round, at: Size, to: Spot) -> Bool {
  claim if result {
    covers_a_free_child(round, at, round.hiders[at].spot) or covers_a_free_child(round, at, to)
  }

  (eye, hider, lineup) = (round.seeker.spot, round.hiders[at], after_step(round, at, to))
  others = lineup.filter(other => not other.is_caught and other.child != hider.child)
  others.any(other => looks(round.seeker).any(look => {
    (look.has_in_view(other.spot) and hides(eye, hider.child.at(to), other.figure()))
      or (is_seen(look, lineup, other) and hides(eye, hider.figure(), other.figure()))
  }))
}

fn after_step(round: Round, at: Size, to: Spot) -> List<Hider> {
  var lineup = copy round.hiders
  lineup[at].spot = to
  lineup
}

fn step_worth(round: Round, at: Size, to: Spot, temper: Temper) -> F64 {
  hider = round.hiders[at]
  others = round.hiders.filter(other => other.child != hider.child)
  figure = hider.child.at(to)
  paces = round.seeker.spot.paces_to(to)

  watched = chance_of_look(round.seeker, to)
  hidden = watched * chance_of_cover(round.seeker.spot, others, figure)
  points = hidden * F64(creeping_points(paces, is_hidden: true))
    + (1.0 - watched) * F64(creeping_points(paces, is_hidden: false))
  freedom = temper.fear * F64(last_turn - round.turn) * outlook(round.seeker.spot, others, figure)

  points
    + (hidden + 1.0 - watched) * freedom
    + worth_as_cover(round.seeker, hider, to, others, temper)
    + worth_as_rescuer(round, at, to, temper)
}

// Staying put allows a rescue now, and being near a caught child may allow one soon.
fn worth_as_rescuer(round: Round, at: Size, to: Spot, temper: Temper) -> F64 {
  rescue = if to == round.hiders[at].spot { best_rescue(round, at, temper) } else { none }
  nearest =
    round.hiders.filter(other => other.is_caught).map(other => other.spot.paces_to(to)).min()
  (rescue?.1 else 0.0) + (nearest.map(paces => temper.devotion / F64(1 + paces)) else 0.0)
}

// The best of the rescues that have good enough odds, and what it's worth.
fn best_rescue(round: Round, at: Size, temper: Temper) -> (Attempt, F64)? {
  claim if result is some((attempt, _)) {
    attempt.rescuer == at and is_worth_trying(round, attempt, temper)
  }

  claim if temper is :loyal and could_rescue(round, at) { result is not none }

  open = looks(round.seeker)
  hopeful = round.open_rescues(at).filter_map(attempt => {
    outcomes = open.map(look => round.judge_rescue(look, attempt))
    working = outcomes.filter(rescue => rescue.has_worked)
    if working.size < temper.odds { return none }
    prize = F64(reward(outcomes[0])) + temper.devotion
    (attempt, prize * F64(working.size) / F64(open.size))
  })

  hopeful.max_by(rescue => rescue.1)
}

// The share of the looks open to the seeker that would have `spot` in view.
fn chance_of_look(seeker: Pose, spot: Spot) -> F64 {
  open = looks(seeker)
  F64(open.count(look => look.has_in_view(spot))) / F64(open.size)
}

// Anyone who's big enough to be cover steps later, so only the caught are sure to stay.
fn chance_of_cover(eye: Spot, others: [Hider], figure: Figure) -> F64 {
  var let_down = 1.0
  for other in others {
    if hides(eye, other.figure(), figure) {
      let_down *= if other.is_caught { 0.0 } else { 0.3 }
    }
  }

  1.0 - let_down
}

// How good a place this is for the turns to come, up to 1. It's best to be near cover, or failing
// that near the seeker, whose back is then easy to get around.
fn outlook(eye: Spot, others: [Hider], figure: Figure) -> F64 {
  var paces = eye.paces_to(figure.spot) + 1
  for other in others {
    if other.child.girth >= figure.girth { paces = min(paces, other.spot.paces_to(figure.spot)) }
  }

  1.0 / (1.0 + 0.1 * F64(paces))
}

// What the step earns from the children whom it would shelter or betray.
fn worth_as_cover(seeker: Pose, hider: Hider, to: Spot, others: [Hider], temper: Temper) -> F64 {
  var worth = 0.0
  for other in others {
    if other.is_caught { continue }
    watched = chance_of_look(seeker, other.spot)
    if hides(seeker.spot, hider.child.at(to), other.figure()) {
      worth += watched * F64(shelter_points)
    } else if hides(seeker.spot, hider.figure(), other.figure())
        and not is_covered(seeker.spot, others, other.figure()) {
      worth += watched * temper.spite * F64(betrayal_points)
    }
  }

  worth
}
