// The sight lines worked out for a human hider, as the computer hiders have them.
import ./children { Child }
import ./commands { Stride }
import ./plain { Heading, Spot }
import ./round { Round, looks }
import ./scores { creeping_points, reward }
import ./verdicts { covers, judge }

// A line for each step that the hider at position `at` could try, if nobody else were to move.
pub fn describe_steps(round: Round, at: Size) -> List<Text> {
  strides = Heading.all.map(heading => Stride { heading }) + [Stride { heading: none }]
  strides.map(stride => {
    word = stride.heading?.letters else "stay"
    to = stride.from(round.hiders[at].spot) else return "{word.pad_end(4)} -"
    if round.step_refusal(at, to) is not none { return "{word.pad_end(4)} -" }
    "{word.pad_end(4)} {describe_safety(round, at, to)}{describe_victims(round, at, to)}"
  })
}

// A line for each rescue that the hider at position `at` could try, if nobody else were to move.
pub fn describe_rescues(round: Round, at: Size) -> List<Text> {
  round.open_rescues(at).map(attempt => {
    outcomes = looks(round.seeker).map(look => round.judge_rescue(look, attempt))
    spoiled = outcomes.count(rescue => not rescue.has_worked)
    "free {outcomes[0].captive.title} +{reward(outcomes[0])} fails {spoiled}/{outcomes.size}"
  })
}

fn describe_safety(round: Round, at: Size, to: Spot) -> Text {
  child = round.hiders[at].child
  others = round.hiders.filter(other => other.child != child)
  in_the_way = covers(round.seeker.spot, others, child.at(to))
  watching = looks(round.seeker).count(look => look.has_in_view(to))
  paces = Size(round.seeker.spot.paces_to(to))
  is_always_in_view = watching == looks(round.seeker).size

  // These are the least that the step scores, so they're only doubled if no look can miss the spot.
  points = "+{creeping_points(paces, is_hidden: is_always_in_view)}".pad_end(3)

  if watching == 0 { return "{points} out of view" }
  if not in_the_way.is_empty() { return "{points} behind {initials(in_the_way)}" }
  if is_always_in_view { return "seen for sure" }
  "{points} risk {watching}/{looks(round.seeker).size}"
}

// Names those whom the step would betray, if the seeker looked their way.
fn describe_victims(round: Round, at: Size, to: Spot) -> Text {
  var after = copy round.hiders
  after[at].spot = to
  victims = after.filter(other => {
    not other.is_caught and looks(round.seeker).any(look => {
      judge(look, round.before_steps, after, other).fate is :caught(traitors)
        and traitors.has(after[at].child)
    })
  })

  if victims.is_empty() { "" } else { ", exposes {initials(victims.map(victim => victim.child))}" }
}

// Whole names wouldn't fit beside the map in 80 columns, and nor would spaces in a long list.
fn initials(children: [Child]) -> Text {
  children.map(child => child.initial()).join(if children.size <= 4 { " " } else { "" })
}
