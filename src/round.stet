// The rules of a round. In each turn the seeker walks with eyes shut, the free hiders step one at
// a time from the smallest up, and then the seeker turns and looks.
import ./children { Child, Hider }
import ./plain { Heading, Spot }
import ./sight { Pose }
import ./verdicts { Verdict, is_in_plain_sight, is_seen, judge }

pub const last_turn = 20

// The commands and the reports take a move to be one pace.
pub const seeker_paces = 1
pub const hider_paces = 1

// How far the seeker can turn before a look, in eighths of a circle.
pub const max_swivel = 1

// What happens next. A step names its hider by their position in `hiders`.
pub type Stage = walk | step(Size) | look | over

pub type Refusal = too_far | taken_by(Child) | taken_by_seeker | turns_too_far

pub type Round {
  pub readonly seeker: Pose,
  pub readonly hiders: List<Hider>,
  // Where the hiders were when the seeker last stopped walking.
  pub readonly before_steps: List<Hider> = [],
  pub readonly turn: Int = 1,
  pub readonly stage: Stage = :walk,
}
  claim stand_apart(@seeker.spot, @hiders)
  claim if @stage is :step(at) { at < @hiders.size and not @hiders[at].is_caught }
  // Once caught, a child stays caught and stands still.
  claim every method {
    @hiders.size == (old @hiders).size and every at, before in old @hiders {
      if before.is_caught { @hiders[at].is_caught and @hiders[at].spot == before.spot }
    }
  }
  // Nobody joins, leaves, changes size or loses their place in the order of steps.
  claim every method {
    @hiders.size == (old @hiders).size
      and every at, before in old @hiders { @hiders[at].child == before.child }
  }

fn stand_apart(seeker: Spot, hiders: [Hider]) -> Bool {
  every at in 0..hiders.size {
    hiders[at].spot != seeker and every other in 0..at { hiders[other].spot != hiders[at].spot }
  }
}

spec fn nobody_is_newly_caught(before: [Hider], after: [Hider]) -> Bool {
  after.size == before.size and every at, hider in after { hider.is_caught == before[at].is_caught }
}

// This leaves out `paces_to` and the constants above, so that a slip in those can't change it too.
spec fn is_within_a_pace(from: Spot, to: Spot) -> Bool {
  -1 <= to.east - from.east <= 1 and -1 <= to.north - from.north <= 1
}

// Whether `stage` is the step of the first free hider at or after position `from`, or the look if
// there's none.
spec fn is_next_go(stage: Stage, hiders: [Hider], from: Int) -> Bool {
  match stage {
    :step(next) => from <= next and every at, hider in hiders {
      if from <= at < next { hider.is_caught }
    }
    :look => every at, hider in hiders {
      if from <= at { hider.is_caught }
    }
    :walk | :over => false
  }
}

pub fn Round.new(seeker: Pose, take hiders: List<Hider>) -> Round {
  require stand_apart(seeker.spot, hiders)
  require every at in 1..hiders.size { hiders[at - 1].child.girth < hiders[at].child.girth }

  claim result.turn == 1 and result.stage is :walk
  claim result.seeker == seeker and result.hiders == hiders

  Round { seeker, hiders }
}

// Only a caught child can be in the way, since a refusal mustn't give a free one away.
pub fn Round.walk_refusal(self, to: Spot) -> Refusal? {
  if @seeker.spot.paces_to(to) > seeker_paces { return :too_far }
  statue = try @hiders.first_where(hider => hider.is_caught and hider.spot == to)
  :taken_by(statue.child)
}

// A free hider who's in the way ducks around to the spot that the seeker left.
pub fn Round.walk(edit self, to: Spot) {
  require @stage is :walk

  claim nobody_is_newly_caught(old @hiders, @hiders)
  claim succeeds
    == (is_within_a_pace(old @seeker.spot, to)
      and every hider in old @hiders { not (hider.is_caught and hider.spot == to) })
  claim if fails { self == old self }
  claim if succeeds { @seeker.spot == to and @before_steps == @hiders }
  claim if succeeds { is_next_go(@stage, @hiders, 0) }
  claim @seeker.facing == old @seeker.facing and @turn == old @turn

  // Nobody else moves, but for a duck.
  claim if succeeds {
    every at, before in old @hiders {
      @hiders[at].spot == if before.spot == to { old @seeker.spot } else { before.spot }
    }
  }

  if @walk_refusal(to) is some(refusal) { fail refusal }
  if @hiders.find_where(hider => hider.spot == to) is some(at) { @hiders[at].spot = @seeker.spot }
  @seeker.spot = to
  @before_steps = @hiders
  @stage = next_to_step(@hiders, 0)
}

pub fn Round.step_refusal(self, at: Size, to: Spot) -> Refusal? {
  from = @hiders[at].spot
  if from == to { return none }
  if from.paces_to(to) > hider_paces { return :too_far }
  if to == @seeker.spot { return :taken_by_seeker }
  other = try @hiders.first_where(hider => hider.spot == to)
  :taken_by(other.child)
}

// Moves the hider whose go it is.
pub fn Round.step(edit self, to: Spot) {
  require @stage is :step(_)

  claim nobody_is_newly_caught(old @hiders, @hiders)
  claim @seeker == old @seeker and @before_steps == old @before_steps and @turn == old @turn
  claim if old @stage is :step(mover) {
    succeeds
      == (is_within_a_pace((old @hiders)[mover].spot, to)
        and to != @seeker.spot
        and every other, hider in old @hiders { other == mover or hider.spot != to })
  }

  claim if fails { self == old self }
  claim if succeeds and old @stage is :step(mover) { is_next_go(@stage, @hiders, mover + 1) }

  // Nobody else moves.
  claim if succeeds and old @stage is :step(mover) {
    every other, before in old @hiders {
      @hiders[other].spot == if other == mover { to } else { before.spot }
    }
  }

  :step(at) = @stage else panic("the stage is required to be a step")
  if @step_refusal(at, to) is some(refusal) { fail refusal }
  @hiders[at].spot = to
  @stage = next_to_step(@hiders, at + 1)
}

fn next_to_step(hiders: [Hider], from: Int) -> Stage {
  for at in from..hiders.size {
    if not hiders[at].is_caught { return :step(at) }
  }

  :look
}

pub fn can_swivel(from: Heading, to: Heading) -> Bool {
  // Of the eight headings, those under a right angle apart are at most 45 degrees apart.
  claim result == (from.eastward * to.eastward + from.northward * to.northward > 0)

  from.eighths_to(to) <= max_swivel
}

// The looks that are open to a seeker who stands like this, from left to right.
pub fn looks(seeker: Pose) -> List<Pose> {
  List.filled_by(2 * max_swivel + 1, at => Pose {
    ..seeker,
    facing: seeker.facing.turned(at - max_swivel),
  })
}

// Returns a verdict on each hider who was still free.
pub fn Round.look(edit self, facing: Heading) -> List<Verdict> {
  require @stage is :look

  claim fails == not can_swivel(old @seeker.facing, facing)
  claim if succeeds { @seeker == Pose { spot: old @seeker.spot, facing } }
  claim if fails { self == old self }
  claim if succeeds {
    if old @turn >= 20 or every hider in @hiders { hider.is_caught } {
      @stage is :over and @turn == old @turn
    } else {
      @stage is :walk and @turn == old @turn + 1
    }
  }

  // A child is caught exactly when they're in view, and nobody blocks the line to them.
  claim if succeeds {
    every at, before in old @hiders {
      @hiders[at].spot == before.spot
        and @hiders[at].is_caught
          == (before.is_caught or is_in_plain_sight(@seeker, old @hiders, before))
    }
  }

  claim if succeeds {
    result == (old @hiders)
      .filter(hider => not hider.is_caught)
      .map(hider => judge(@seeker, old @before_steps, old @hiders, hider))
  }

  if not can_swivel(@seeker.facing, facing) { fail Refusal.turns_too_far }
  @seeker.facing = facing
  found = @hiders
    .filter(hider => not hider.is_caught)
    .map(hider => judge(@seeker, @before_steps, @hiders, hider))
  @hiders = @hiders.map(hider => Hider {
    ..hider,
    is_caught: hider.is_caught or is_seen(@seeker, @hiders, hider),
  })

  if @turn >= last_turn or @hiders.all(hider => hider.is_caught) {
    @stage = :over
  } else {
    @turn += 1
    @stage = :walk
  }

  found
}

// All that the seeker gets from a look.
pub type Glimpse { pub readonly pose: Pose, pub readonly seen: List<Hider> }

pub fn Round.glimpse(self) -> Glimpse {
  claim result.pose == @seeker
  claim every hider: Hider {
    result.seen.has(hider) == (@hiders.has(hider) and is_in_plain_sight(@seeker, @hiders, hider))
  }

  Glimpse { pose: @seeker, seen: @hiders.filter(hider => is_seen(@seeker, @hiders, hider)) }
}
