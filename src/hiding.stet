// The computer hiders. They can see everyone, and go by a forecast of each move that they could
// make. They don't know which way the seeker will look, or who'll sidestep.
part proofs/hiding

import random
import ./children { Child, Hider }
import ./forecast {
  RescueForecast, StepForecast, could_work, covers_a_free_child, forecast_rescues, forecast_step,
  is_doomed, is_safe, would_free,
}
import ./plain { Spot }
import ./round { Attempt, Round, hider_paces, last_turn, look_count, looks }
import ./scores { betrayal_points, creeping_points, shelter_points }

// - `fear` is how many points a child would give to stay free, for each turn that's left.
// - `spite` is how much each of a betrayal's points is worth to them.
// - `devotion` is how many points they'd give to see another child freed.
// - `min_looks` is how many of the looks have to allow a rescue before they'll try it.
// - `rescues_first` is whether they then stay put for it, whatever a step would be worth.
pub table Temper | fear: F64 | spite: F64 | devotion: F64 | min_looks: Int | rescues_first: Bool {
  timid          | 8.0       | 0.0        | 0.0           | 3              | false
  loyal          | 4.0       | -1.0       | 40.0          | 1              | true
  bold           | 1.5       | 0.5        | 0.0           | 3              | false
  sly            | 4.0       | 2.0        | 0.0           | 3              | false
}

pub type Move = step(Spot) | free(Child)

// The hider at position `at` decides in this order:
// 1. They rule out the steps that would throw the round away.
// 2. If they put a rescue first, and may stay put for one, they rule out the other steps too.
// 3. They take the best step that's left.
// 4. If that's to stay put, they try a rescue, so long as enough of the looks allow one.
pub fn choose_move(round: Round, at: Size, temper: Temper, edit rng: random.Rng) -> Move {
  require round.stage == :step(at)

  claim round.step_refusal(at, destination(round, at, result)) is none
  claim sensible_steps(round, at).has(destination(round, at, result))
  claim not risks_the_round(round, at, destination(round, at, result))
  claim not is_vain_sacrifice(round, at, destination(round, at, result))
  claim if temper is :loyal and could_rescue(round, at) {
    result is :free(_) or risks_the_round(round, at, round.hiders[at].spot)
  }

  claim if result is :free(child) {
    any captive, hider in round.hiders {
      hider.child == child and is_worth_trying(round, Attempt { rescuer: at, captive }, temper)
    }
  }

  (here, rescue) = (round.hiders[at].spot, best_rescue(round, at, temper))
  var choices = sensible_steps(round, at)
  if temper.rescues_first and rescue is not none and choices.has(here) { choices = [here] }

  to = best_step(round, at, choices, temper, edit rng)
  if to == here and rescue is some(best) { :free(best.captive) } else { :step(to) }
}

// Luck adds up to this many points to a step's worth, so that close calls can go either way.
const luck_points = 0.5

fn best_step(
  round: Round,
  at: Size,
  choices: [Spot],
  temper: Temper,
  edit rng: random.Rng,
) -> Spot {
  require not choices.is_empty()

  claim choices.has(result)

  var best = choices[0], best_worth = -F64.infinity()
  for to in open_steps(round, at) {
    // Every open step draws its luck, so that ruling one out doesn't shift the draws that follow.
    luck = luck_points * rng.float()
    if not choices.has(to) { continue }
    worth = step_worth(round, at, to, temper) + luck
    if worth > best_worth { (best, best_worth) = (to, worth) }
  }

  best
}

// These include staying put.
fn open_steps(round: Round, at: Size) -> List<Spot> {
  claim every to: Spot { result.has(to) == (round.step_refusal(at, to) is none) }

  round.hiders[at].spot.within(hider_paces).filter(to => round.step_refusal(at, to) is none)
}

// The open steps that don't throw the round away. Temper and luck only choose among these.
fn sensible_steps(round: Round, at: Size) -> List<Spot> {
  require round.stage == :step(at)

  claim not result.is_empty()
  claim every to in result { round.step_refusal(at, to) is none }
  claim every to in result { not risks_the_round(round, at, to) }
  claim every to in result { not is_vain_sacrifice(round, at, to) }

  spec here = round.hiders[at].spot
  claim result.has(here) or risks_the_round(round, at, here) or is_doomed(round, at, here)

  open = open_steps(round, at).map(to => forecast_step(round, at, to))
  has_safe_step = open.any(step => step.is_safe())
  is_last_free = every other, hider in round.hiders { other == at or hider.is_caught }
  sensible = if not has_safe_step {
    open
  } else if is_last_free and round.turn == last_turn {
    open.filter(step => step.is_safe())
  } else {
    open.filter(step => not step.is_doomed() or not step.effects.is_empty())
  }

  sensible.map(step => step.to)
}

fn step_worth(round: Round, at: Size, to: Spot, temper: Temper) -> F64 {
  step = forecast_step(round, at, to)
  paces = round.seeker.spot.paces_to(to)

  watched = chance_of(step.watching)
  hidden = watched * chance_of_cover(step)
  points = hidden * F64(creeping_points(paces, is_hidden: true))
    + (1.0 - watched) * F64(creeping_points(paces, is_hidden: false))
  freedom = temper.fear * F64(last_turn - round.turn) * outlook(round, at, to)

  points
    + (hidden + 1.0 - watched) * freedom
    + worth_as_cover(step, temper)
    + worth_as_rescuer(round, at, to, temper)
}

// The chance that the seeker chooses one of that many looks.
fn chance_of(some_looks: Int) -> F64 { F64(some_looks) / F64(look_count) }

// A hider's guess at the chance that a free child who's covering them steps away.
const sidestep_chance = 0.3

// Anyone who's big enough to be cover steps later, so only the caught are sure to stay.
fn chance_of_cover(step: StepForecast) -> F64 {
  var let_down = 1.0
  for cover in step.covers {
    let_down *= if cover.is_caught { 0.0 } else { sidestep_chance }
  }

  1.0 - let_down
}

// How quickly the outlook worsens with each pace to safety. At ten paces it's half as good.
const worry_per_pace = 0.1

// How good a place this is for the turns to come, up to 1. It's best to be near cover, or failing
// that near the seeker, whose back is then easy to get around.
fn outlook(round: Round, at: Size, to: Spot) -> F64 {
  var paces = round.seeker.spot.paces_to(to) + 1
  for other in round.hiders {
    is_larger = other.child.girth > round.hiders[at].child.girth
    if is_larger { paces = min(paces, other.spot.paces_to(to)) }
  }

  1.0 / (1.0 + worry_per_pace * F64(paces))
}

// What the step earns from the children whom it would shelter or betray.
fn worth_as_cover(step: StepForecast, temper: Temper) -> F64 {
  var worth = 0.0
  for effect in step.effects {
    watched = chance_of(effect.watching)
    worth += match effect.kind {
      :shelter => watched * F64(shelter_points)
      :betrayal => watched * temper.spite * F64(betrayal_points)
    }
  }

  worth
}

// Staying put allows a rescue now, and being near a caught child may allow one soon.
fn worth_as_rescuer(round: Round, at: Size, to: Spot, temper: Temper) -> F64 {
  rescue = if to == round.hiders[at].spot { best_rescue(round, at, temper) } else { none }
  nearest =
    round.hiders.filter(other => other.is_caught).map(other => other.spot.paces_to(to)).min()
  (rescue.map(best => rescue_worth(best, temper)) else 0.0)
    + (nearest.map(paces => temper.devotion / F64(1 + paces)) else 0.0)
}

// The best of the rescues that enough of the looks allow.
fn best_rescue(round: Round, at: Size, temper: Temper) -> RescueForecast? {
  claim if result is some(rescue) {
    rescue.attempt.rescuer == at
      and is_worth_trying(round, rescue.attempt, temper)
      and rescue.captive == round.hiders[rescue.attempt.captive].child
  }

  claim if temper is :loyal and could_rescue(round, at) { result is not none }

  hopeful = forecast_rescues(round, at).filter(rescue => rescue.allowing >= temper.min_looks)
  hopeful.max_by(rescue => rescue_worth(rescue, temper))
}

fn rescue_worth(rescue: RescueForecast, temper: Temper) -> F64 {
  (F64(rescue.points) + temper.devotion) * F64(rescue.allowing) / F64(look_count)
}
