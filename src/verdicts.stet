// What a look finds: who is seen, who was hidden by whom, who was betrayed, and who is freed.
import ./children { Child, Hider }
import ./plain { Spot }
import ./sight { Figure, Pose, hides }

pub type Fate = out_of_view | hidden(covers: List<Child>) | caught(traitors: List<Child>)

pub data Verdict { child: Child, paces: Size, fate: Fate }

// How a try at freeing a caught child went. A traitor is one who betrayed them at their latest
// catch.
pub data Rescue { rescuer: Child, captive: Child, has_worked: Bool, is_by_traitor: Bool = false }

// A verdict on each hider who was still free, and a rescue for each who tried one, smallest first.
pub data Findings { verdicts: List<Verdict>, rescues: List<Rescue> = [] }

// Those who freed `captive` at this look, smallest first.
pub fn Findings.rescuers(self, captive: Child) -> List<Child> {
  claim every child: Child {
    result.has(child) == any rescue in @rescues {
      rescue.rescuer == child and rescue.captive == captive and rescue.has_worked
    }
  }

  @rescues
    .filter(rescue => rescue.captive == captive and rescue.has_worked)
    .map(rescue => rescue.rescuer)
}

// Everyone who blocks the line from `eye` to `target`, whether or not they've been caught.
pub fn covers(eye: Spot, hiders: [Hider], target: Figure) -> List<Child> {
  claim every child: Child { result.has(child) == is_cover(child, eye, hiders, target) }
  claim result.is_empty() == every hider in hiders { not hides(eye, hider.figure(), target) }

  hiders.filter(hider => hides(eye, hider.figure(), target)).map(hider => hider.child)
}

pub spec fn is_cover(child: Child, eye: Spot, hiders: [Hider], target: Figure) -> Bool {
  any hider in hiders { hider.child == child and hides(eye, hider.figure(), target) }
}

// A traitor is someone who'd have hidden the child by standing still, where `before_steps` has
// them.
pub fn judge(seeker: Pose, before_steps: [Hider], hiders: [Hider], hider: Hider) -> Verdict {
  claim result.child == hider.child and result.paces == seeker.spot.paces_to(hider.spot)
  claim (result.fate is :out_of_view) == not seeker.has_in_view(hider.spot)
  claim (result.fate is :caught(_)) == is_in_plain_sight(seeker, hiders, hider)
  claim if result.fate is :hidden(named) {
    every child: Child {
      named.has(child) == is_cover(child, seeker.spot, hiders, hider.figure())
    }
  }

  claim if result.fate is :caught(named) {
    every child: Child {
      named.has(child)
        == (child != hider.child and is_cover(child, seeker.spot, before_steps, hider.figure()))
    }
  }

  in_the_way = covers(seeker.spot, hiders, hider.figure())
  fate: Fate = if not seeker.has_in_view(hider.spot) {
    :out_of_view
  } else if in_the_way.is_empty() {
    :caught(covers(seeker.spot, before_steps, hider.figure()).filter(child => child != hider.child))
  } else {
    :hidden(in_the_way)
  }

  Verdict { child: hider.child, paces: seeker.spot.paces_to(hider.spot), fate }
}

// Whoever is named as cover is at least as large as the child they hid.
pub proof fn nobody_hides_a_larger_child(
  seeker: Pose,
  before_steps: [Hider],
  hiders: [Hider],
  hider: Hider,
) {
  claim if judge(seeker, before_steps, hiders, hider).fate is :hidden(named) {
    not named.is_empty() and every child in named { child.girth >= hider.child.girth }
  }
}

pub fn is_seen(seeker: Pose, hiders: [Hider], hider: Hider) -> Bool {
  claim result == is_in_plain_sight(seeker, hiders, hider)

  seeker.has_in_view(hider.spot) and not is_covered(seeker.spot, hiders, hider.figure())
}

pub fn is_covered(eye: Spot, hiders: [Hider], target: Figure) -> Bool {
  hiders.any(hider => hides(eye, hider.figure(), target))
}

pub spec fn is_in_plain_sight(seeker: Pose, hiders: [Hider], hider: Hider) -> Bool {
  seeker.has_in_view(hider.spot)
    and every cover in hiders { not hides(seeker.spot, cover.figure(), hider.figure()) }
}
