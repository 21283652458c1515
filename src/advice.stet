// The forecasts, as a human hider reads them.
import ./children { Child }
import ./commands { Stride }
import ./forecast { StepForecast, forecast_rescues, forecast_step }
import ./plain { Heading, Spot }
import ./round { Round, look_count }
import ./scores { creeping_points }

// A line for each step that the hider at position `at` could try, if nobody else were to move.
pub fn describe_steps(round: Round, at: Size) -> List<Text> {
  strides = Heading.all.map(heading => Stride { heading }) + [Stride { heading: none }]
  strides.map(stride => {
    word = stride.heading?.letters else "stay"
    to = stride.from(round.hiders[at].spot) catch _ { return "{word.pad_end(4)} -" }
    if round.step_refusal(at, to) is not none { return "{word.pad_end(4)} -" }
    step = forecast_step(round, at, to)
    "{word.pad_end(4)} {describe_safety(round.seeker.spot, step)}{describe_victims(step)}"
  })
}

// A line for each rescue that the hider at position `at` could try, if nobody else were to move.
pub fn describe_rescues(round: Round, at: Size) -> List<Text> {
  forecast_rescues(round, at).map(rescue => {
    spoiling = look_count - rescue.allowing
    "free {rescue.captive.title} +{rescue.points} fails {spoiling}/{look_count}"
  })
}

fn describe_safety(eye: Spot, step: StepForecast) -> Text {
  // These are the least that the step scores, so they're only doubled if no look can miss the spot.
  least = creeping_points(Size(eye.paces_to(step.to)), is_hidden: step.watching == look_count)
  points = "+{least}".pad_end(3)

  if step.watching == 0 { return "{points} out of view" }
  if step.is_safe() {
    return "{points} behind {initials(step.covers.map(cover => cover.child))}"
  }

  if step.is_doomed() { return "seen for sure" }
  "{points} risk {step.risk()}/{look_count}"
}

// Names those whom the step would betray, if the seeker looked their way.
fn describe_victims(step: StepForecast) -> Text {
  victims = step.effects.filter(effect => effect.kind is :betrayal).map(effect => effect.child)
  if victims.is_empty() { "" } else { ", exposes {initials(victims)}" }
}

// Whole names wouldn't fit beside the map in 80 columns, and nor would spaces in a long list.
fn initials(children: [Child]) -> Text {
  children.map(child => child.initial()).join(if children.size <= 4 { " " } else { "" })
}
