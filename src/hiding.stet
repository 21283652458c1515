// The computer hiders. They can see everyone, and work out the sight lines for each step that they
// could take. They don't know which way the seeker will look, or who'll sidestep.
import random
import ./children { Child, Hider }
import ./plain { Spot }
import ./round { Round, hider_paces, last_turn, looks }
import ./scores { betrayal_points, creeping_points, shelter_points }
import ./sight { Figure, Pose, hides }
import ./verdicts { is_covered }

// `fear` is how many points a child would give to stay free for each turn that's left, and `spite`
// is how much a betrayal's points are worth to them.
pub table Temper | fear: F64 | spite: F64 {
  timid          | 8.0       | 0.0
  loyal          | 4.0       | -1.0
  bold           | 1.5       | 0.5
  sly            | 4.0       | 2.0
}

// Chooses a step for the hider at position `at`.
pub fn choose_step(round: Round, at: Size, temper: Temper, edit rng: random.Rng) -> Spot {
  claim round.step_refusal(at, result) is none

  var best = round.hiders[at].spot, best_worth = -F64.infinity()
  for to in round.hiders[at].spot.within(hider_paces) {
    if round.step_refusal(at, to) is not none { continue }
    worth = step_worth(round, at, to, temper) + 0.5 * rng.float()
    if worth > best_worth { (best, best_worth) = (to, worth) }
  }

  best
}

fn step_worth(round: Round, at: Size, to: Spot, temper: Temper) -> F64 {
  hider = round.hiders[at]
  others = round.hiders.filter(other => other.child != hider.child)
  figure = hider.child.at(to)
  paces = round.seeker.spot.paces_to(to)

  watched = chance_of_look(round.seeker, to)
  hidden = watched * chance_of_cover(round.seeker.spot, others, figure)
  points = hidden * F64(creeping_points(paces, is_hidden: true))
    + (1.0 - watched) * F64(creeping_points(paces, is_hidden: false))
  freedom = temper.fear * F64(last_turn - round.turn) * outlook(round.seeker.spot, others, figure)

  points
    + (hidden + 1.0 - watched) * freedom
    + worth_as_cover(round.seeker, hider, to, others, temper)
}

// The share of the looks open to the seeker that would have `spot` in view.
fn chance_of_look(seeker: Pose, spot: Spot) -> F64 {
  open = looks(seeker)
  F64(open.count(look => look.has_in_view(spot))) / F64(open.size)
}

// Anyone who's big enough to be cover steps later, so only the caught are sure to stay.
fn chance_of_cover(eye: Spot, others: [Hider], figure: Figure) -> F64 {
  var let_down = 1.0
  for other in others {
    if hides(eye, other.figure(), figure) {
      let_down *= if other.is_caught { 0.0 } else { 0.3 }
    }
  }

  1.0 - let_down
}

// How good a place this is for the turns to come, up to 1. It's best to be near cover, or failing
// that near the seeker, whose back is then easy to get around.
fn outlook(eye: Spot, others: [Hider], figure: Figure) -> F64 {
  var paces = eye.paces_to(figure.spot) + 1
  for other in others {
    if other.child.girth >= figure.girth { paces = min(paces, other.spot.paces_to(figure.spot)) }
  }

  1.0 / (1.0 + 0.1 * F64(paces))
}

// What the step earns from the children whom it would shelter or betray.
fn worth_as_cover(seeker: Pose, hider: Hider, to: Spot, others: [Hider], temper: Temper) -> F64 {
  var worth = 0.0
  for other in others {
    if other.is_caught { continue }
    watched = chance_of_look(seeker, other.spot)
    if hides(seeker.spot, hider.child.at(to), other.figure()) {
      worth += watched * F64(shelter_points)
    } else if hides(seeker.spot, hider.figure(), other.figure())
        and not is_covered(seeker.spot, others, other.figure()) {
      worth += watched * temper.spite * F64(betrayal_points)
    }
  }

  worth
}
