// Helpers that set up rounds for the tests.
import ./children { Child, Hider }
import ./plain { Heading, Spot, middle }
import ./round { Round }
import ./sight { Pose }

pub fn spot(east: Int, north: Int) -> Spot { Spot { east, north } }

pub fn free(child: Child, east: Int, north: Int) -> Hider {
  Hider { child, spot: spot(east, north) }
}

pub fn statue(child: Child, east: Int, north: Int) -> Hider {
  Hider { ..free(child, east, north), is_caught: true }
}

// The seeker is in the middle, facing north.
pub fn scene(take hiders: List<Hider>) -> Round {
  Round.new(Pose { spot: middle, facing: :north }, hiders)
}

// Plays a turn up to its look. Everyone stays where they are, but for the steps that are listed.
// Each of `rescues` is a rescuer, and whom they try to free.
pub fn scurry(edit round: Round, steps: [(Child, Spot)], rescues: [(Child, Child)] = []) {
  round.walk(round.seeker.spot)
  take_goes(edit round, steps, rescues)
}

// The same, once the seeker has walked.
pub fn take_goes(edit round: Round, steps: [(Child, Spot)], rescues: [(Child, Child)]) {
  while round.stage is :step(at) {
    hider = round.hiders[at]
    if rescues.first_where(rescue => rescue.0 == hider.child) is some((_, captive)) {
      round.try_to_free(round.hiders.find_where(other => other.child == captive) else panic("who?"))
      continue
    }

    round.step(steps.first_where(step => step.0 == hider.child).map(step => step.1) else hider.spot)
  }
}
