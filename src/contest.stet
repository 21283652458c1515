// A round with its scores and its computer players. It uses no ports, and a seed repeats it.
import random
import ./children { Child, Hider }
import ./hiding { Temper, can_save_the_round, choose_move }
import ./plain { Heading, Spot, middle }
import ./round { Round, has_nobody_free_in_sight, has_same_standing, looks }
import ./scores { Scores }
import ./seeking { Seeker }
import ./sight { Pose }
import ./verdicts { Findings, is_in_plain_sight }

pub type Contest {
  pub readonly round: Round,
  pub readonly scores: Scores,
  pub readonly tempers: List<Temper>,
  rng: random.Rng,
}

// The computer seeker draws from a stream of its own, so that not even its luck depends on what
// the hiders do.
const hiders_stream = 0
const seeker_stream = 1

const first_pose = Pose { spot: middle, facing: :north }

// The hiders start well behind the seeker's back, where the first look can't find them.
fn is_starting_spot(spot: Spot) -> Bool { spot.east.abs() <= 4 and -6 <= spot.north <= -3 }

pub fn Contest.new(seed: Int) -> Contest {
  claim result.round.has_everyone()
  claim every hider in result.round.hiders { not hider.is_caught }

  var rng = random.stream(seed, hiders_stream)
  spots = rng.sample(plain.spots.filter(is_starting_spot), Child.all.size)
  hiders = Child.all.map(child => Hider { child, spot: spots[Int(child)] })
  var tempers: List<Temper> = [:timid, :loyal, :loyal, :bold, :sly, :sly, :sly]
  rng.shuffle(edit tempers)
  Contest { round: Round.new(first_pose, hiders), scores: Scores.new(), tempers, rng }
}

pub fn computer_seeker(seed: Int) -> Seeker {
  // The seed also decides where the hiders start, and that mustn't reach the seeker.
  claim result.knows_nothing()
  claim every child: Child { result.has_yet_to_see(child) }

  Seeker.new(first_pose, Child.all, random.stream(seed, seeker_stream))
}

pub fn Contest.walk(edit self, to: Spot) { @round.walk(to) }
pub fn Contest.step(edit self, to: Spot) { @round.step(to) }
pub fn Contest.try_to_free(edit self, captive: Child) { @round.try_to_free(Int(captive)) }

// Has the computer move for each hider in turn, until it's time to look or it's `player`'s go.
pub fn Contest.scurry(edit self, player: Child?) {
  claim has_same_standing(old @round, @round)

  // The last free computer hider is never caught in the last turn, if they had a safe move.
  claim if old @round.stage is :step(at) and player != @round.hiders[at].child {
    if can_save_the_round(old @round, at) { escapes_the_look(@round, at) }
  }

  while @round.stage is :step(at) and player != @round.hiders[at].child {
    invariant if old @round.stage is :step(first) and can_save_the_round(old @round, first) {
      @round == old @round or escapes_the_look(@round, first)
    }

    move = choose_move(@round, at, @tempers[at], edit @rng)
    match move {
      :step(to) => @step(to)
      :free(captive) => @try_to_free(captive)
    } catch _ {
      panic("a computer hider only chooses a move that's allowed")
    }
  }
}

spec fn escapes_the_look(round: Round, at: Size) -> Bool {
  round.stage is :look and every look in looks(round.seeker) {
    not is_in_plain_sight(look, round.hiders, round.hiders[at])
  }
}

// The same children are playing, and nobody has been caught without a record of it.
pub spec fn follows_a_look(before: Round, after: Round) -> Bool {
  after.hiders.size == before.hiders.size and every at, hider in after.hiders {
    hider.child == before.hiders[at].child
      and if after.has_never_caught(hider.child) {
        before.has_never_caught(hider.child)
          and (not hider.is_caught or before.hiders[at].is_caught)
      }
  }
}

pub fn Contest.look(edit self, facing: Heading) -> Findings {
  claim if succeeds { follows_a_look(old @round, @round) }
  claim if succeeds { has_nobody_free_in_sight(@round.seeker, @round.hiders) }

  found = @round.look(facing)
  @scores.add(found)
  found
}
