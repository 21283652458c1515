// The computer seeker. It's never handed the round: all that it learns comes through `notice`,
// and from that it guesses where the others are.
import random
import ./children { Child, Hider }
import ./plain { Heading, Spot }
import ./round { Glimpse, can_swivel, hider_paces, seeker_paces }
import ./sight { Pose }
import ./verdicts { is_covered }

pub data Plan { walk_to: Spot, facing: Heading }

// The chance that a child who hasn't been seen yet is at each of `plain.spots`.
data Hunch { child: Child, chances: List<F64> }

pub type Seeker { pose: Pose, statues: List<Hider>, hunches: List<Hunch>, rng: random.Rng }

pub fn Seeker.new(pose: Pose, playing: [Child], take rng: random.Rng) -> Seeker {
  anywhere = List.filled(plain.spots.size, 1.0 / F64(plain.spots.size))
  hunches = playing.map(child => Hunch { child, chances: anywhere })
  Seeker { pose, statues: [], hunches, rng }
}

// Chooses the walk and the look that are likeliest to catch someone, now or soon.
pub fn Seeker.plan(edit self) -> Plan {
  var plans = List<(Plan, F64)>()
  for walk_to in @pose.spot.within(seeker_paces) {
    if @statues.any(statue => statue.spot == walk_to) { continue }
    (exposed, nearness) = @prospects(walk_to)
    for facing in Heading.all {
      if not can_swivel(@pose.facing, facing) { continue }
      pose = Pose { spot: walk_to, facing }

      // A little whim keeps the hiders from being sure of the next look.
      worth = chance_in_view(pose, exposed) * (1.0 + whim * @rng.float()) + nearness
      plans.push((Plan { walk_to, facing }, worth))
    }
  }

  (plans.max_by(plan => plan.1) else panic("the seeker can always stand still")).0
}

const whim = 0.3

// What it's worth to be a pace nearer to a child, as a chance of catching them. Cover is easier to
// get around from close by.
const pull = 0.1

// Returns how many children are expected to be without cover at each spot, once they've stepped,
// and what it's worth to be this near to them.
fn Seeker.prospects(self, eye: Spot) -> (List<F64>, F64) {
  var exposed = List.filled(plain.spots.size, 0.0), nearness = 0.0
  for hunch in @hunches {
    for at, chance in after_steps(hunch, eye, @statues) {
      spot = plain.spots[at]
      if not is_covered(eye, @statues, hunch.child.at(spot)) { exposed[at] += chance }
      nearness -= pull * hunch.chances[at] * F64(eye.offset_to(spot).length_squared()).sqrt()
    }
  }

  (exposed, nearness)
}

fn chance_in_view(pose: Pose, chances: [F64]) -> F64 {
  var total = 0.0
  for at, spot in plain.spots {
    if pose.has_in_view(spot) { total += chances[at] }
  }

  total
}

pub fn Seeker.notice(edit self, glimpse: Glimpse) {
  @pose = glimpse.pose
  @hunches.retain(hunch => not glimpse.seen.any(hider => hider.child == hunch.child))
  for edit hunch in @hunches { hunch.chances = after_steps(hunch, @pose.spot, @statues) }

  // Whoever is seen is caught, and so will stay where they were seen.
  for hider in glimpse.seen { _ = @statues.push_unique(hider) }
  for edit hunch in @hunches { hunch.rule_out(@pose, @statues) }
}

// Ground that looks empty may be hidden by someone who's hidden too, so a little doubt is left.
fn Hunch.rule_out(edit self, pose: Pose, statues: [Hider]) {
  for at, spot in plain.spots {
    if pose.has_in_view(spot) and not is_covered(pose.spot, statues, @child.at(spot)) {
      @chances[at] *= 0.01
    }
  }

  total = @chances.sum()
  for edit chance in @chances { chance /= total }
}

// The chance that a hider doesn't step. Without it, the seeker would expect them always to slip
// around their cover, and wouldn't bother to go and look.
const standing_still = 0.3

// Spreads a hunch by one step, supposing that hiders make for cover and creep closer.
fn after_steps(hunch: Hunch, eye: Spot, statues: [Hider]) -> List<F64> {
  appeal = plain.spots.map(spot => {
    closeness = 1.0 / F64(1 + eye.paces_to(spot))
    if is_covered(eye, statues, hunch.child.at(spot)) { 50.0 * closeness } else { closeness }
  })

  var chances = hunch.chances.map(chance => standing_still * chance)
  for from, reach in steps_from {
    share = (1.0 - standing_still) * hunch.chances[from] / reach.sum(to => appeal[to])
    for to in reach { chances[to] += share * appeal[to] }
  }

  chances
}

// For each of `plain.spots`, the positions in that list that a hider can step to.
const steps_from: List<List<Int>> =
  plain.spots.map(spot => spot.within(hider_paces).map(to => to.index()))
