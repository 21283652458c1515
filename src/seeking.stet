// The computer seeker. It's never handed the round: all that it learns comes through `notice`,
// and from that it guesses where the others are.
import random
import ./children { Child, Hider }
import ./plain { Heading, Spot }
import ./round { Glimpse, can_swivel, hider_paces, max_swivel, seeker_paces }
import ./sight { Pose }
import ./verdicts { is_covered }

// The chance that a child who hasn't been seen yet is at each of `plain.spots`.
data Hunch { child: Child, chances: List<F64> }

pub type Seeker { pose: Pose, statues: List<Hider>, hunches: List<Hunch>, rng: random.Rng }

pub fn Seeker.new(pose: Pose, playing: [Child], take rng: random.Rng) -> Seeker {
  claim result.knows_nothing()

  anywhere = List.filled(plain.spots.size, 1.0 / F64(plain.spots.size))
  hunches = playing.map(child => Hunch { child, chances: anywhere })
  Seeker { pose, statues: [], hunches, rng }
}

// It knows of no caught child, and takes each free one to be as likely at one spot as at another.
pub spec fn Seeker.knows_nothing(self) -> Bool {
  @statues.is_empty() and every hunch in @hunches {
    every chance in hunch.chances { identical(chance, hunch.chances[0]) }
  }
}

// How many children a look from this pose is expected to catch.
data Prospect { pose: Pose, catches: F64 }

// The seeker thinks of poses up to this many paces away, and values one a bit less for each turn
// that it would take to get there.
const foresight = 3
const patience = 0.75

// A little whim keeps the hiders from being sure of the next look.
const whim = 0.3

// Chooses the walk and the look that are likeliest to catch someone, now or soon.
pub fn Seeker.plan(edit self) -> Pose {
  later = @places(foresight).flat_map(eye => prospects(eye, @statues, @hunches))
  var plans = List<(Pose, F64)>()
  for eye in @places(seeker_paces) {
    stepped = @hunches.map(hunch => Hunch { ..hunch, chances: after_steps(hunch, eye, @statues) })
    for now in prospects(eye, @statues, stepped) {
      if not can_swivel(@pose.facing, now.pose.facing) { continue }
      worth = now.catches * (1.0 + whim * @rng.float()) + best_to_come(now.pose, later)
      plans.push((now.pose, worth))
    }
  }

  (plans.max_by(plan => plan.1) else panic("the seeker can always stand still")).0
}

fn Seeker.places(self, paces: Int) -> List<Spot> {
  @pose.spot.within(paces).filter(spot => not @statues.any(statue => statue.spot == spot))
}

fn prospects(eye: Spot, statues: [Hider], hunches: [Hunch]) -> List<Prospect> {
  var found = Heading.all.map(facing => Prospect { pose: Pose { spot: eye, facing }, catches: 0.0 })
  for at, spot in plain.spots {
    var exposed = 0.0
    for hunch in hunches {
      if not is_covered(eye, statues, hunch.child.at(spot)) { exposed += hunch.chances[at] }
    }

    for edit prospect in found {
      if prospect.pose.has_in_view(spot) { prospect.catches += exposed }
    }
  }

  found
}

fn best_to_come(from: Pose, later: [Prospect]) -> F64 {
  var best = 0.0
  for prospect in later {
    walking = from.spot.paces_to(prospect.pose.spot).ceil_div(seeker_paces)
    turning = from.facing.eighths_to(prospect.pose.facing).ceil_div(max_swivel)
    best = max(best, prospect.catches * patience.powi(max(max(walking, turning), 1)))
  }

  best
}

pub fn Seeker.notice(edit self, glimpse: Glimpse) {
  @pose = glimpse.pose
  @hunches.retain(hunch => not glimpse.seen.any(hider => hider.child == hunch.child))
  for edit hunch in @hunches { hunch.chances = after_steps(hunch, @pose.spot, @statues) }

  // Whoever is seen is caught, and so will stay where they were seen.
  for hider in glimpse.seen { _ = @statues.push_unique(hider) }
  for edit hunch in @hunches { hunch.rule_out(@pose, @statues) }
}

// Ground that looks empty may be hidden by someone who's hidden too, so a little doubt is left.
fn Hunch.rule_out(edit self, pose: Pose, statues: [Hider]) {
  for at, spot in plain.spots {
    if pose.has_in_view(spot) and not is_covered(pose.spot, statues, @child.at(spot)) {
      @chances[at] *= 0.01
    }
  }

  total = @chances.sum()
  for edit chance in @chances { chance /= total }
}

// The chance that a hider doesn't step. Without it, the seeker would expect them always to slip
// around their cover, and wouldn't bother to go and look.
const standing_still = 0.3

// Spreads a hunch by one step, supposing that hiders make for cover and creep closer.
fn after_steps(hunch: Hunch, eye: Spot, statues: [Hider]) -> List<F64> {
  appeal = plain.spots.map(spot => {
    closeness = 1.0 / F64(1 + eye.paces_to(spot))
    if is_covered(eye, statues, hunch.child.at(spot)) { 50.0 * closeness } else { closeness }
  })

  var chances = hunch.chances.map(chance => standing_still * chance)
  for from, reach in steps_from {
    share = (1.0 - standing_still) * hunch.chances[from] / reach.sum(to => appeal[to])
    for to in reach { chances[to] += share * appeal[to] }
  }

  chances
}

// For each of `plain.spots`, the positions in that list that a hider can step to.
const steps_from: List<List<Int>> =
  plain.spots.map(spot => spot.within(hider_paces).map(to => to.index()))
