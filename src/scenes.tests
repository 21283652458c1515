// Helpers that set up rounds for the tests.
import ./children { Child, Hider }
import ./plain { Heading, Spot, middle }
import ./round { Round }
import ./sight { Pose }

pub fn spot(east: Int, north: Int) -> Spot { Spot { east, north } }

pub fn free(child: Child, east: Int, north: Int) -> Hider {
  Hider { child, spot: spot(east, north) }
}

pub fn statue(child: Child, east: Int, north: Int) -> Hider {
  Hider { ..free(child, east, north), is_caught: true }
}

// The seeker is in the middle, facing north.
pub fn scene(take hiders: List<Hider>) -> Round {
  Round.new(Pose { spot: middle, facing: :north }, hiders)
}

// The seeker has just stopped in the middle. A child whose spot is taken is left out.
pub fn crowd(facing: Heading, everyone: [Hider]) -> Round {
  var hiders = List<Hider>()
  for hider in everyone {
    if hider.spot == middle or hiders.any(other => other.spot == hider.spot) { continue }
    hiders.push(hider)
  }

  var round = Round.new(Pose { spot: middle, facing }, hiders)
  round.walk(middle)
  round
}

// For a test to draw: each child's place near the middle, and whether they're caught.
pub type Places = [(Near, Near, Bool); 7]
pub type Near = Int where -4 <= it <= 4

pub fn placed(places: Places) -> List<Hider> {
  Child.all.map(child => {
    (east, north, is_caught) = places[Int(child)]
    Hider { child, spot: spot(east, north), is_caught }
  })
}

// The seeker stands still, and the hiders take their goes, so that the look is next.
pub fn play_to_look(
  edit round: Round,
  steps: [(Child, Spot)] = [],
  rescues: [(Child, Child)] = [],
) {
  round.walk(round.seeker.spot)
  take_goes(edit round, steps, rescues)
}

// The seeker stands still, and so do the hiders who go before `child`.
pub fn play_to_go(edit round: Round, child: Child) {
  round.walk(round.seeker.spot)
  take_goes(edit round, until: child)
}

// Plays the goes that are left in this turn, or just those before `until`'s. Everyone stays put,
// but for the steps that are listed. Each of `rescues` is a rescuer, and whom they try to free.
pub fn take_goes(
  edit round: Round,
  steps: [(Child, Spot)] = [],
  rescues: [(Child, Child)] = [],
  until: Child? = none,
) {
  while round.stage is :step(at) and until != round.hiders[at].child {
    hider = round.hiders[at]
    if rescues.first_where(rescue => rescue.0 == hider.child) is some((_, captive)) {
      round.try_to_free(position_of(captive, round.hiders))
      continue
    }

    round.step(steps.first_where(step => step.0 == hider.child).map(step => step.1) else hider.spot)
  }
}

pub fn position_of(child: Child, hiders: [Hider]) -> Size {
  hiders.find_where(hider => hider.child == child) else panic("that child isn't playing")
}
