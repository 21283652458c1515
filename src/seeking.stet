// The computer seeker. It's never handed the round: all that it learns comes through `notice`,
// and from that it guesses where the others are. It isn't told of rescues, and can only suspect
// them.
part proofs/seeking

import random
import ./children { Child, Hider }
import ./plain { Heading, Spot }
import ./round { Glimpse, can_swivel, hider_paces, max_swivel, seeker_paces }
import ./sight { Pose, hides }

// What the seeker believes about one child. The chances and `still_caught` add up to 1.
data Hunch {
  child: Child,
  chances: List<F64>,  // That they're free, and at each of `plain.spots`.
  last_seen: Spot? = none,
  still_caught: F64 = 0.0,  // The chance that they haven't been freed since they were last seen.
}

pub type Seeker { pose: Pose, hunches: List<Hunch>, rng: random.Rng }

pub fn Seeker.new(pose: Pose, playing: [Child], take rng: random.Rng) -> Seeker {
  claim result.knows_nothing()
  claim every child in playing { result.has_yet_to_see(child) }

  anywhere = List.filled(plain.spots.size, 1.0 / F64(plain.spots.size))
  hunches = playing.map(child => Hunch { child, chances: anywhere })
  Seeker { pose, hunches, rng }
}

// How many children a look from this pose is expected to catch.
data Prospect { pose: Pose, catches: F64 }

// The seeker thinks of poses up to this many paces away, and values one a bit less for each turn
// that it would take to get there.
const foresight = 3
const patience = 0.75

// A little whim keeps the hiders from being sure of the next look.
const whim = 0.3

// Chooses the walk and the look that are likeliest to catch someone, now or soon.
pub fn Seeker.plan(edit self) -> Pose {
  claim identical(@hunches, old @hunches)

  (statues, sought) = (@statues(), worth_seeking(@hunches))
  later = @places(foresight).flat_map(eye => prospects(eye, statues, sought))
  var plans = List<(Pose, F64)>()
  for eye in @places(seeker_paces) {
    stepped = sought.map(hunch => Hunch { ..hunch, chances: after_steps(hunch, eye, statues) })
    for now in prospects(eye, statues, stepped) {
      if not can_swivel(@pose.facing, now.pose.facing) { continue }
      worth = now.catches * (1.0 + whim * @rng.float()) + best_to_come(now.pose, later)
      plans.push((now.pose, worth))
    }
  }

  (plans.max_by(plan => plan.1) else panic("the seeker can always stand still")).0
}

// Whom it thinks it still has to catch, once it has noticed this glimpse. That isn't always who's
// free, since it isn't told of rescues.
pub fn Seeker.quarry(self, glimpse: Glimpse) -> List<Child> {
  claim every hider in glimpse.seen { not result.has(hider.child) }
  claim result.is_empty() == every hunch in @hunches { is_among(hunch.child, glimpse.seen) }
  claim every child: Child {
    if @has_yet_to_see(child) and not is_among(child, glimpse.seen) { result.has(child) }
  }

  unseen = @hunches.filter(hunch => not glimpse.seen.any(hider => hider.child == hunch.child))
  worth_seeking(unseen).map(hunch => hunch.child)
}

// If it remembers catching them all, and the round is still going, then any may have been freed.
fn worth_seeking(hunches: [Hunch]) -> List<Hunch> {
  at_large = hunches.filter(hunch => not hunch.is_statue())
  if at_large.is_empty() { hunches } else { at_large }
}

// A child who's been seen counts as caught until they're found missing.
fn Hunch.is_statue(self) -> Bool { @still_caught > 0.0 }

fn Seeker.statues(self) -> List<Hider> {
  @hunches
    .filter(hunch => hunch.is_statue())
    .filter_map(hunch => Hider { child: hunch.child, spot: try hunch.last_seen, is_caught: true })
}

// It keeps off the spot of a child who seems to be missing too. They may only be hidden by someone
// whom it can't see, and would then block the way.
fn Seeker.places(self, paces: Int) -> List<Spot> {
  @pose.spot.within(paces).filter(spot => not @hunches.any(hunch => hunch.last_seen == spot))
}

fn prospects(eye: Spot, statues: [Hider], hunches: [Hunch]) -> List<Prospect> {
  var found = Heading.all.map(facing => Prospect { pose: Pose { spot: eye, facing }, catches: 0.0 })
  for at, spot in plain.spots {
    var exposed = 0.0
    for hunch in hunches {
      chance = hunch.chances[at]
      if chance > 0.0 and not hunch.has_cover(eye, statues, spot) { exposed += chance }
    }

    for edit prospect in found {
      if prospect.pose.has_in_view(spot) { prospect.catches += exposed }
    }
  }

  found
}

fn best_to_come(from: Pose, later: [Prospect]) -> F64 {
  var best = 0.0
  for prospect in later {
    walking = from.spot.paces_to(prospect.pose.spot).ceil_div(seeker_paces)
    turning = from.facing.eighths_to(prospect.pose.facing).ceil_div(max_swivel)
    best = max(best, prospect.catches * patience.powi(max(max(walking, turning), 1)))
  }

  best
}

pub fn Seeker.notice(edit self, glimpse: Glimpse) {
  claim keeps_track(old @hunches, @hunches, glimpse.seen)
  claim every child: Child {
    if (old self).has_yet_to_see(child) and not is_among(child, glimpse.seen) {
      @has_yet_to_see(child)
    }
  }

  @pose = glimpse.pose
  remembered = @statues()
  for edit hunch in @hunches {
    if glimpse.seen.first_where(hider => hider.child == hunch.child) is some(hider) {
      hunch = Hunch.caught(hider)
    } else {
      hunch.chances = after_steps(hunch, @pose.spot, remembered)
    }
  }

  // From the largest down, since one who turns out to be missing is no cover for the rest.
  for at in reverse 0..@hunches.size {
    if glimpse.seen.any(hider => hider.child == @hunches[at].child) { continue }
    statues = @statues()
    @hunches[at].doubt_capture(@pose, statues)
    @hunches[at].rule_out(@pose, statues)
  }
}

// Whoever is seen is caught, and stays where they were seen until they're freed.
fn Hunch.caught(hider: Hider) -> Hunch {
  nowhere = List.filled(plain.spots.size, 0.0)
  Hunch { child: hider.child, chances: nowhere, last_seen: hider.spot, still_caught: 1.0 }
}

// The seeker's guess at the chance that a caught child is freed by a look that doesn't see them.
const rescue_chance = 0.05

// For a child whom this look didn't see. If it should have, they're missing, and are hunted.
fn Hunch.doubt_capture(edit self, pose: Pose, statues: [Hider]) {
  spot = @last_seen else return
  freed = @still_caught * if @would_be_seen(pose, statues, spot) { 1.0 } else { rescue_chance }
  @still_caught -= freed
  @chances[spot.index()] += freed

  // Nobody fits between the seeker and a spot right beside them, so that one is empty for sure.
  if pose.has_in_view(spot) and pose.spot.offset_to(spot).length_squared() == 1 {
    @last_seen = none
  }
}

// Ground that looks empty may be hidden by someone who's hidden too, so a spot there keeps this
// share of its chance.
const lingering_doubt = 0.01

// For a child whom this look didn't see. The spots where it should have become less likely.
fn Hunch.rule_out(edit self, pose: Pose, statues: [Hider]) {
  claim @child == old @child
  claim if (old self).is_unsighted() { @is_unsighted() }

  for at, spot in plain.spots {
    if @would_be_seen(pose, statues, spot) { @chances[at] *= lingering_doubt }
  }

  total = @chances.sum() + @still_caught
  for edit chance in @chances { chance /= total }
  @still_caught /= total
}

fn Hunch.would_be_seen(self, pose: Pose, statues: [Hider], spot: Spot) -> Bool {
  pose.has_in_view(spot) and not @has_cover(pose.spot, statues, spot)
}

// A child who's been freed has left no statue of their own to hide behind.
fn Hunch.has_cover(self, eye: Spot, statues: [Hider], spot: Spot) -> Bool {
  statues.any(statue => statue.child != @child and hides(eye, statue.figure(), @child.at(spot)))
}

// The chance that a hider doesn't step. Without it, the seeker would expect them always to slip
// around their cover, and wouldn't bother to go and look.
const standing_still = 0.3

// How many times as appealing the seeker takes a spot to be, if it has cover.
const appeal_of_cover = 50.0

// Spreads a hunch by one step, supposing that hiders make for cover and creep closer.
fn after_steps(hunch: Hunch, eye: Spot, statues: [Hider]) -> List<F64> {
  appeal = plain.spots.map(spot => {
    closeness = 1.0 / F64(1 + eye.paces_to(spot))
    if hunch.has_cover(eye, statues, spot) { appeal_of_cover * closeness } else { closeness }
  })

  var chances = hunch.chances.map(chance => standing_still * chance)
  for from, reach in steps_from {
    share = (1.0 - standing_still) * hunch.chances[from] / reach.sum(to => appeal[to])
    for to in reach { chances[to] += share * appeal[to] }
  }

  chances
}

// For each of `plain.spots`, the positions in that list that a hider can step to.
const steps_from: List<List<Int>> =
  plain.spots.map(spot => spot.within(hider_paces).map(to => to.index()))
