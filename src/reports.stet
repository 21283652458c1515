// What the game says about a look, and about the end of the round.
import ./children { Child }
import ./contest { Contest }
import ./plain { Heading, Spot }
import ./round { Refusal, last_turn, looks }
import ./scores { points_at_look }
import ./sight { Pose }
import ./verdicts { Fate, Findings }

// Joins words as in "a, b and c".
pub fn in_prose(words: [Str], conjunction: Str) -> Text {
  last = words.last() else return ""
  if words.size == 1 { return last }
  "{words[..words.size - 1].join(", ")} {conjunction} {last}"
}

pub fn names(children: [Child]) -> Text { in_prose(children.map(child => child.title), "and") }

pub fn describe_walk(turn: Int, from: Spot, to: Spot) -> Text {
  heading = Heading.all.first_where(way => way.offset() == from.offset_to(to))
  "Turn {turn} of {last_turn}. The seeker {heading.map(way => "walks {way}") else "stands still"}."
}

pub fn describe_looks(seeker: Pose) -> Text {
  in_prose(looks(seeker).map(look => look.facing.name), "or")
}

pub fn describe_refusal(refusal: Refusal) -> Text {
  match refusal {
    :off_the_plain => "That's off the plain."
    :too_far => "That's too far."
    :taken_by(child) => "{child.title} is standing there."
    :taken_by_seeker => "The seeker is standing there."
    :turns_too_far => "You can't turn that far."
    :not_caught(child) => "{child.title} isn't caught."
    :out_of_reach(child) => "{child.title} is too far away."
  }
}

fn describe(fate: Fate) -> Text {
  match fate {
    :out_of_view => "out of view"
    :hidden(covers) => "hidden by {names(covers)}"
    :caught([]) => "CAUGHT"
    :caught(traitors) => "CAUGHT, betrayed by {names(traitors)}"
  }
}

// Returns none for a child who was caught before this look.
fn describe_fate(found: Findings, child: Child) -> Text? {
  describe(try found.verdicts.first_where(verdict => verdict.child == child)?.fate)
}

// A line for each hider, with the points that they've just earned and their total, and then one for
// each rescue that failed.
pub fn describe_look(contest: Contest, found: Findings, player: Child?) -> Text {
  var lines: List<Text> = ["The seeker looks {contest.round.seeker.facing}."]
  for child in Child.all {
    rescuers = found.rescuers(child)
    fate = if rescuers.is_empty() {
      describe_fate(found, child)
    } else {
      "FREED by {names(rescuers)}"
    }

    earned = points_at_look(found, child)
    gain = if earned == 0 { "" } else { "(+{earned})" }
    lines.push(
      "{score_line(contest, child, player)} {gain.pad_end(6)} {fate else "(standing still)"}"
    )
  }

  for rescue in found.rescues {
    if not rescue.has_worked {
      lines.push("{rescue.rescuer.title} fails to free {rescue.captive.title}.")
    }
  }

  lines.join("\n")
}

pub fn describe_call(quarry: [Child]) -> Text {
  "The seeker calls, \"I'm coming for {names(quarry)}!\""
}

// This leaves out the points and who tried a rescue, which would give a hider's place away.
pub fn describe_look_to_seeker(facing: Heading, found: Findings) -> Text {
  lines = Child.all.filter_map(child => {
    fate = if found.rescuers(child).is_empty() { try describe_fate(found, child) } else { "FREED" }
    "  {child.title.pad_end(5)} {fate}"
  })

  "You look {facing}.\n{lines.join("\n")}"
}

fn score_line(contest: Contest, child: Child, player: Child?) -> Text {
  who = "{child.title} ({if player == child { "you" } else { contest.tempers[Int(child)].name }})"
  "  {who.pad_end(12)} {"{contest.scores.total(child)}".pad_start(3)}"
}

pub fn describe_ending(contest: Contest, player: Child?) -> Text {
  hiders = contest.round.hiders
  leaders = contest.scores.leaders()
  caught = hiders.count(hider => hider.is_caught)
  var lines: List<Text> = ["Final scores"]
  for hider in hiders.sorted_by(hider => -contest.scores.total(hider.child)) {
    lines.push(
      "{score_line(contest, hider.child, player)}  {if hider.is_caught { "caught" } else { "free" }}"
    )
  }

  lines.push(
    if caught == hiders.size {
      "Everyone is caught by turn {contest.round.turn}. The seeker wins!"
    } else {
      wins = if leaders.size == 1 { "wins" } else { "share the win" }
      "It's suppertime, with {caught} of {hiders.size} caught. {names(leaders)} {wins}!"
    }
  )
  lines.join("\n")
}
