// What the hiders earn from each look.
import ./children { Child }
import ./verdicts { Findings, Rescue, Verdict }

// Creeping scores from this far out, and a point more for each pace closer.
pub const scoring_range = 5
pub const shelter_points = 1
pub const betrayal_points = 10
pub const rescue_points = 5

// Being hidden right in the seeker's view counts double.
pub fn creeping_points(paces: Size, is_hidden: Bool) -> Int {
  max(scoring_range + 1 - paces, 0) * if is_hidden { 2 } else { 1 }
}

// What `child` earns from one verdict, which may be on them or on someone else.
pub fn points_from(verdict: Verdict, child: Child) -> Int {
  claim result >= 0

  is_own = verdict.child == child
  match verdict.fate {
    :out_of_view if is_own => creeping_points(verdict.paces, is_hidden: false)
    :hidden(_) if is_own => creeping_points(verdict.paces, is_hidden: true)
    :hidden(covers) if covers.has(child) => shelter_points
    :caught(traitors) if traitors.has(child) => betrayal_points
    :out_of_view | :hidden(_) | :caught(_) => 0
  }
}

// Across fates it can score less, since being hidden in view counts double.
pub proof fn closer_never_scores_less_for_the_same_fate(far: Verdict, paces: Size) {
  require paces < far.paces

  spec near = Verdict { ..far, paces }
  claim points_from(near, far.child) >= points_from(far, far.child)
  claim if paces <= scoring_range and far.fate is not :caught(_) {
    points_from(near, far.child) > points_from(far, far.child)
  }
}

// What the rescue earns the rescuer, if it works.
pub fn reward(rescue: Rescue) -> Int {
  if rescue.is_by_traitor { 0 } else { rescue_points }
}

// All that `child` earns from one look.
pub fn points_at_look(found: Findings, child: Child) -> Int {
  claim result
    == found.verdicts.sum(verdict => points_from(verdict, child))
      + 5 * found.rescues.count(rescue => {
        rescue.rescuer == child and rescue.has_worked and not rescue.is_by_traitor
      })

  found.verdicts.sum(verdict => points_from(verdict, child)) + found.rescues.sum(rescue => {
    if rescue.rescuer == child and rescue.has_worked { reward(rescue) } else { 0 }
  })
}

pub type Scores { totals: Map<Child, Int> = Map() }

pub fn Scores.new() -> Scores { Scores {} }

pub fn Scores.total(self, child: Child) -> Int { @totals.get(child) else 0 }

pub fn Scores.add(edit self, found: Findings) {
  claim every child: Child {
    @total(child) == (old self).total(child) + points_at_look(found, child)
  }

  for at, child in Child.all {
    invariant every other: Child {
      @total(other)
        == (old self).total(other) + if Int(other) < at { points_at_look(found, other) } else { 0 }
    }

    @totals.get_or_insert(child, 0) += points_at_look(found, child)
  }
}

// More than one, if they're tied.
pub fn Scores.leaders(self) -> List<Child> {
  claim every child: Child {
    result.has(child) == every other in Child.all { @total(other) <= @total(child) }
  }

  Child.all.filter(child => Child.all.all(other => @total(other) <= @total(child)))
}
