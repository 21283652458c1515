// The rules of a round. In each turn the seeker walks with eyes shut, the free hiders step one at
// a time from the smallest up, and then the seeker turns and looks. In place of a step, a hider may
// try to free a caught child, and the look decides whether that works.
part proofs/round

import ./children { Child, Hider }
import ./plain { Heading, Spot }
import ./sight { Pose }
import ./verdicts { Findings, Rescue, Verdict, is_in_plain_sight, is_seen, judge }

pub const last_turn = 20

// The commands and the reports take a move to be one pace.
pub const seeker_paces = 1
pub const hider_paces = 1

// How far a rescuer can reach.
const rescue_paces = 1

// How far the seeker can turn before a look, in eighths of a circle.
pub const max_swivel = 1

// How many looks the seeker has to choose from.
pub const look_count = 2 * max_swivel + 1

// What happens next. A step names its hider by their position in `hiders`.
pub type Stage = walk | step(Size) | look | over

pub type Refusal =
  | off_the_plain
  | too_far
  | taken_by(Child)
  | taken_by_seeker
  | turns_too_far
  | not_caught(Child)
  | out_of_reach(Child)

// A try at a rescue. It names both children by their positions in `hiders`.
pub data Attempt { rescuer: Size, captive: Size }

pub type Round {
  pub readonly seeker: Pose,
  pub readonly hiders: List<Hider>,
  // Where the hiders were when the seeker last stopped walking.
  pub readonly before_steps: List<Hider> = [],
  // The rescues that have been tried since the last look.
  pub readonly attempts: List<Attempt> = [],
  // Every catch so far, oldest first. The traitors aren't kept in a Hider, which the seeker may
  // see.
  pub readonly catches: List<Verdict> = [],
  pub readonly turn: Int = 1,
  pub readonly stage: Stage = :walk,
}
  claim stand_apart(@seeker.spot, @hiders)
  claim if @stage is :step(at) { at < @hiders.size and not @hiders[at].is_caught }
  // Whoever is trying a rescue is free, is beside a caught child, and has had their go.
  claim every attempt in @attempts {
    is_within_reach(@hiders, attempt) and has_had_go(@stage, attempt.rescuer)
  }
  // A caught child stands still, and stays caught until a look misses both them and a rescuer.
  claim every method {
    @hiders.size == (old @hiders).size and every at, before in old @hiders {
      if before.is_caught {
        @hiders[at].spot == before.spot
          and (@hiders[at].is_caught
            or (old @stage is :look and is_rescued(@seeker, old @hiders, old @attempts, at)))
      }
    }
  }
  // Nobody joins, leaves, changes size or loses their place in the order of steps.
  claim every method {
    @hiders.size == (old @hiders).size
      and every at, before in old @hiders { @hiders[at].child == before.child }
  }

fn stand_apart(seeker: Spot, hiders: [Hider]) -> Bool {
  every at in 0..hiders.size {
    hiders[at].spot != seeker and every other in 0..at { hiders[other].spot != hiders[at].spot }
  }
}

pub fn Round.new(seeker: Pose, take hiders: List<Hider>) -> Round {
  require stand_apart(seeker.spot, hiders)
  require every at in 1..hiders.size { hiders[at - 1].child.girth < hiders[at].child.girth }

  claim result.turn == 1 and result.stage is :walk
  claim result.seeker == seeker and result.hiders == hiders
  claim result.attempts.is_empty() and result.catches.is_empty()

  Round { seeker, hiders }
}

// Only a caught child can be in the way, since a refusal mustn't give a free one away.
pub fn Round.walk_refusal(self, to: Spot) -> Refusal? {
  if @seeker.spot.paces_to(to) > seeker_paces { return :too_far }
  statue = try @hiders.first_where(hider => hider.is_caught and hider.spot == to)
  :taken_by(statue.child)
}

// A free hider who's in the way ducks around to the spot that the seeker left.
pub fn Round.walk(edit self, to: Spot) {
  require @stage is :walk

  claim nobody_is_caught_or_freed(old @hiders, @hiders)
  claim @attempts == old @attempts and @catches == old @catches
  claim succeeds
    == (is_within_a_pace(old @seeker.spot, to)
      and every hider in old @hiders { not (hider.is_caught and hider.spot == to) })
  claim if fails { self == old self }
  claim if succeeds { @seeker.spot == to and @before_steps == @hiders }
  claim if succeeds { is_next_go(@stage, @hiders, 0) }
  claim @seeker.facing == old @seeker.facing and @turn == old @turn

  // Nobody else moves, but for a duck.
  claim if succeeds {
    every at, before in old @hiders {
      @hiders[at].spot == if before.spot == to { old @seeker.spot } else { before.spot }
    }
  }

  if @walk_refusal(to) is some(refusal) { fail refusal }
  if @hiders.find_where(hider => hider.spot == to) is some(at) { @hiders[at].spot = @seeker.spot }
  @seeker.spot = to
  @before_steps = @hiders
  @stage = next_to_step(@hiders, 0)
}

pub fn Round.step_refusal(self, at: Size, to: Spot) -> Refusal? {
  from = @hiders[at].spot
  if from == to { return none }
  if from.paces_to(to) > hider_paces { return :too_far }
  if to == @seeker.spot { return :taken_by_seeker }
  other = try @hiders.first_where(hider => hider.spot == to)
  :taken_by(other.child)
}

// Moves the hider whose go it is.
pub fn Round.step(edit self, to: Spot) {
  require @stage is :step(_)

  claim nobody_is_caught_or_freed(old @hiders, @hiders)
  claim @attempts == old @attempts and @catches == old @catches
  claim @seeker == old @seeker and @before_steps == old @before_steps and @turn == old @turn
  claim if old @stage is :step(mover) {
    succeeds
      == (is_within_a_pace((old @hiders)[mover].spot, to)
        and to != @seeker.spot
        and every other, hider in old @hiders { other == mover or hider.spot != to })
  }

  claim if fails { self == old self }
  claim if succeeds and old @stage is :step(mover) { is_next_go(@stage, @hiders, mover + 1) }

  // Nobody else moves.
  claim if succeeds and old @stage is :step(mover) {
    every other, before in old @hiders {
      @hiders[other].spot == if other == mover { to } else { before.spot }
    }
  }

  :step(at) = @stage else panic("the stage is required to be a step")
  if @step_refusal(at, to) is some(refusal) { fail refusal }
  @hiders[at].spot = to
  @stage = next_to_step(@hiders, at + 1)
}

// The rescues that the hider at position `at` could try, from the smallest caught child up.
pub fn Round.open_rescues(self, at: Size) -> List<Attempt> {
  require at < @hiders.size and not @hiders[at].is_caught

  claim every attempt: Attempt {
    result.has(attempt) == (attempt.rescuer == at and is_within_reach(@hiders, attempt))
  }

  var open = List<Attempt>()
  for captive in 0..@hiders.size {
    invariant every attempt: Attempt {
      open.has(attempt)
        == (attempt.rescuer == at
          and attempt.captive < captive
          and is_within_reach(@hiders, attempt))
    }

    if @rescue_refusal(at, captive) is none { open.push(Attempt { rescuer: at, captive }) }
  }

  open
}

fn Round.rescue_refusal(self, at: Size, captive: Size) -> Refusal? {
  Hider { child, spot, is_caught } = @hiders[captive]
  if not is_caught { return :not_caught(child) }
  if @hiders[at].spot.paces_to(spot) > rescue_paces { return :out_of_reach(child) }
  none
}

// The hider whose go it is stays put, and tries to free the one at position `captive`.
pub fn Round.try_to_free(edit self, captive: Size) {
  require @stage is :step(_) and captive < @hiders.size

  claim if fails { self == old self }
  claim self == Round { ..old self, attempts: @attempts, stage: @stage }
  claim if old @stage is :step(rescuer) {
    succeeds == is_within_reach(@hiders, Attempt { rescuer, captive })
  }

  claim if succeeds and old @stage is :step(rescuer) {
    @attempts == old @attempts + [Attempt { rescuer, captive }]
      and is_next_go(@stage, @hiders, rescuer + 1)
  }

  :step(at) = @stage else panic("the stage is required to be a step")
  if @rescue_refusal(at, captive) is some(refusal) { fail refusal }
  @attempts.push(Attempt { rescuer: at, captive })
  @stage = next_to_step(@hiders, at + 1)
}

// How the attempt goes at that look, with everyone where they are now.
pub fn Round.judge_rescue(self, look: Pose, attempt: Attempt) -> Rescue {
  claim result.rescuer == @hiders[attempt.rescuer].child
  claim result.captive == @hiders[attempt.captive].child
  claim result.has_worked == goes_unseen(look, @hiders, attempt)
  claim result.is_by_traitor == is_latest_traitor(@catches, result.rescuer, result.captive)

  (rescuer, captive) = (@hiders[attempt.rescuer], @hiders[attempt.captive])
  latest = @catches.last_where(verdict => verdict.child == captive.child)
  Rescue {
    rescuer: rescuer.child,
    captive: captive.child,
    has_worked: not is_seen(look, @hiders, rescuer) and not is_seen(look, @hiders, captive),
    is_by_traitor: latest?.fate is some(:caught(traitors)) and traitors.has(rescuer.child),
  }
}

fn next_to_step(hiders: [Hider], from: Int) -> Stage {
  for at in from..hiders.size {
    if not hiders[at].is_caught { return :step(at) }
  }

  :look
}

pub fn can_swivel(from: Heading, to: Heading) -> Bool {
  // Of the eight headings, those under a right angle apart are at most 45 degrees apart.
  claim result == (from.eastward * to.eastward + from.northward * to.northward > 0)

  from.eighths_to(to) <= max_swivel
}

// The looks that are open to a seeker who stands like this, from left to right.
pub fn looks(seeker: Pose) -> List<Pose> {
  claim result.size == 3
  claim every look: Pose {
    result.has(look) == (look.spot == seeker.spot and can_swivel(seeker.facing, look.facing))
  }

  List.filled_by(look_count, at => Pose { ..seeker, facing: seeker.facing.turned(at - max_swivel) })
}

// The look is judged before anyone is freed.
pub fn Round.look(edit self, facing: Heading) -> Findings {
  require @stage is :look

  claim fails == not can_swivel(old @seeker.facing, facing)
  claim if succeeds { @seeker == Pose { spot: old @seeker.spot, facing } }
  claim if fails { self == old self }
  claim if succeeds {
    if old @turn >= 20 or every hider in @hiders { hider.is_caught } {
      @stage is :over and @turn == old @turn
    } else {
      @stage is :walk and @turn == old @turn + 1
    }
  }

  // A free child is caught exactly when they're in view, and nobody blocks the line to them. A
  // caught one is freed exactly when someone tried, and the look saw neither of them.
  claim if succeeds {
    every at, before in old @hiders {
      @hiders[at].spot == before.spot
        and @hiders[at].is_caught
          == if before.is_caught {
            not is_rescued(@seeker, old @hiders, old @attempts, at)
          } else {
            is_in_plain_sight(@seeker, old @hiders, before)
          }
    }
  }

  claim if succeeds {
    result.verdicts == (old @hiders)
      .filter(hider => not hider.is_caught)
      .map(hider => judge(@seeker, old @before_steps, old @hiders, hider))
  }

  claim if succeeds {
    result.rescues == (old @attempts).map(attempt => (old self).judge_rescue(@seeker, attempt))
      and @attempts.is_empty()
      and @catches == old @catches + result.verdicts.filter(verdict => verdict.fate is :caught(_))
  }

  // A rescue that's said to have worked has left both children free, and side by side.
  claim if succeeds {
    every rescue in result.rescues {
      if rescue.has_worked { are_free_together(@hiders, rescue.rescuer, rescue.captive) }
    }
  }

  // Every catch is recorded.
  claim if succeeds {
    every at, hider in @hiders {
      if @has_never_caught(hider.child) {
        (old self).has_never_caught(hider.child)
          and (not hider.is_caught or (old @hiders)[at].is_caught)
      }
    }
  }

  // Nobody is freed before the seeker's eyes.
  claim if succeeds { has_nobody_free_in_sight(@seeker, @hiders) }

  if not can_swivel(@seeker.facing, facing) { fail Refusal.turns_too_far }
  look = Pose { ..@seeker, facing }
  verdicts = @hiders
    .filter(hider => not hider.is_caught)
    .map(hider => judge(look, @before_steps, @hiders, hider))
  rescues = @attempts.map(attempt => @judge_rescue(look, attempt))
  @hiders = List.filled_by(@hiders.size, at => Hider {
    ..@hiders[at],
    is_caught: @is_caught_after(look, at),
  })

  @seeker = look
  @attempts.clear()
  @catches += verdicts.filter(verdict => verdict.fate is :caught(_))

  if @turn >= last_turn or @hiders.all(hider => hider.is_caught) {
    @stage = :over
  } else {
    @turn += 1
    @stage = :walk
  }

  Findings { verdicts, rescues }
}

fn Round.is_caught_after(self, look: Pose, at: Size) -> Bool {
  if not @hiders[at].is_caught { return is_seen(look, @hiders, @hiders[at]) }
  not @attempts.any(attempt => attempt.captive == at and @judge_rescue(look, attempt).has_worked)
}

// All that the seeker gets from a look.
pub type Glimpse { pub readonly pose: Pose, pub readonly seen: List<Hider> }

pub fn Round.glimpse(self) -> Glimpse {
  claim result.pose == @seeker
  claim every hider: Hider {
    result.seen.has(hider) == (@hiders.has(hider) and is_in_plain_sight(@seeker, @hiders, hider))
  }

  Glimpse { pose: @seeker, seen: @hiders.filter(hider => is_seen(@seeker, @hiders, hider)) }
}

// After a look, the glimpse depends only on where everyone stands, and not on who's been freed.
pub proof fn a_glimpse_shows_no_rescue(one: Round, other: Round) {
  require one.seeker == other.seeker and one.hiders.size == other.hiders.size
  require every at, hider in one.hiders {
    hider.child == other.hiders[at].child and hider.spot == other.hiders[at].spot
  }

  require has_nobody_free_in_sight(one.seeker, one.hiders)
  require has_nobody_free_in_sight(other.seeker, other.hiders)

  claim one.glimpse() == other.glimpse()

  prove every at, hider in one.hiders {
    is_seen(one.seeker, one.hiders, hider) == is_seen(other.seeker, other.hiders, other.hiders[at])
  }

  same_are_seen(one, other, one.hiders.size)
}
