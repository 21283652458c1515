// "What if I stood there?" A forecast says what a hider's move would come to, over the looks that
// are open to the seeker, and supposing that nobody else moves.
//
// The advice and the computer hiders both get their facts here, and only use them differently. The
// advice shows the least that a step scores for creeping, and names its cover and its victims. A
// computer hider rules steps out by the same facts, and then weighs the rest by their average
// points, allowing that cover who's free may step away.
part proofs/forecast

import ./children { Child, Hider }
import ./plain { Spot }
import ./round { Attempt, Round, goes_unseen, is_within_reach, look_count, looks }
import ./scores { reward }
import ./sight { Pose, hides }
import ./verdicts { is_covered }

pub data StepForecast {
  to: Spot,
  watching: Int,          // How many of the looks would have that spot in view.
  covers: List<Hider>,    // Those who'd hide the hider there, smallest first.
  effects: List<Effect>,  // What the step would do to the other free children, smallest first.
}

// The step would hide or betray `child` at each look that has them in view, and there's at least
// one of those.
pub data Effect { child: Child, kind: EffectKind, watching: Int }
pub type EffectKind = shelter | betrayal

// How many of the looks would catch the hider.
pub fn StepForecast.risk(self) -> Int {
  if @covers.is_empty() { @watching } else { 0 }
}

pub fn StepForecast.is_safe(self) -> Bool { @risk() == 0 }
pub fn StepForecast.is_doomed(self) -> Bool { @risk() == look_count }

// What would happen if the hider at position `at` stepped to that spot, or stayed on it.
pub fn forecast_step(round: Round, at: Size, to: Spot) -> StepForecast {
  claim result.to == to
  claim result.is_safe() == is_safe(round, at, to)
  claim result.is_doomed() == is_doomed(round, at, to)
  claim if not result.effects.is_empty() {
    covers_a_free_child(round, at, round.hiders[at].spot) or covers_a_free_child(round, at, to)
  }

  var lineup = copy round.hiders
  lineup[at].spot = to
  (eye, open) = (round.seeker.spot, looks(round.seeker))
  covers = lineup.filter(other => hides(eye, other.figure(), lineup[at].figure()))

  // The lineup has the hider too, but nobody is their own cover.
  prove covers.is_empty() == every other, cover in round.hiders {
    other == at or not hides(eye, cover.figure(), round.hiders[at].child.at(to))
  }

  effects = effects_of_step(eye, open, round.hiders[at], to, lineup)
  StepForecast { to, watching: count_watching(open, to), covers, effects }
}

// `hider` goes to `to`, which leaves everyone as `lineup` has them.
fn effects_of_step(
  eye: Spot,
  open: [Pose],
  hider: Hider,
  to: Spot,
  lineup: [Hider],
) -> List<Effect> {
  claim if not result.is_empty() {
    any other in lineup {
      not other.is_caught
        and other.child != hider.child
        and (hides(eye, hider.figure(), other.figure())
          or hides(eye, hider.child.at(to), other.figure()))
    }
  }

  var effects = List<Effect>()
  for other in lineup {
    if other.is_caught or other.child == hider.child { continue }
    kind: EffectKind = if hides(eye, hider.child.at(to), other.figure()) {
      :shelter
    } else if hides(eye, hider.figure(), other.figure())
        and not is_covered(eye, lineup, other.figure()) {
      :betrayal
    } else {
      continue
    }

    watching = count_watching(open, other.spot)
    if watching > 0 { effects.push(Effect { child: other.child, kind, watching }) }
  }

  effects
}

fn count_watching(open: [Pose], spot: Spot) -> Int { open.count(look => look.has_in_view(spot)) }

pub data RescueForecast {
  attempt: Attempt,
  captive: Child,
  points: Int,    // What it would earn if it worked.
  allowing: Int,  // How many of the looks would let it work.
}

// A forecast for each rescue that the hider at position `at` could try, smallest captive first.
pub fn forecast_rescues(round: Round, at: Size) -> List<RescueForecast> {
  round.open_rescues(at).map(attempt => forecast_rescue(round, attempt))
}

fn forecast_rescue(round: Round, attempt: Attempt) -> RescueForecast {
  claim result.attempt == attempt and result.captive == round.hiders[attempt.captive].child
  claim (result.allowing > 0)
    == any look in looks(round.seeker) { goes_unseen(look, round.hiders, attempt) }
  claim (result.allowing >= 3)
    == every look in looks(round.seeker) { goes_unseen(look, round.hiders, attempt) }

  outcomes = looks(round.seeker).map(look => round.judge_rescue(look, attempt))
  allowing = outcomes.count(rescue => rescue.has_worked)
  RescueForecast { attempt, captive: outcomes[0].captive, points: reward(outcomes[0]), allowing }
}
