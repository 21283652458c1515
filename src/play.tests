// Rescues in scenes that are set up by hand. The seeker stands in the middle, and looks north.
import system { FakeStdin }
import ./children { Hider }
import ./contest { staged }
import ./plain { Heading, middle }
import ./scenes { free, spot, statue }

// The children who aren't named are far behind the seeker.
fn cast(named: [Hider]) -> Contest {
  staged(Child.all.map(child => {
    named.first_where(hider => hider.child == child) else free(child, Int(child) - 9, -7)
  }))
}

data Reading { asked: List<Text>, report: Text, seekers_report: Text }

// Plays a turn, in which those who are listed type those lines, and the others stay.
fn type_turn(edit contest: Contest, typing: [(Child, Str)], facing: Heading = :north) -> Reading {
  earlier = Console.print.calls.size
  contest.walk(middle)
  while contest.round.stage is :step(at) {
    hider = contest.round.hiders[at]
    (_, typed) = typing.first_where(entry => entry.0 == hider.child) else {
      contest.step(hider.spot)
      continue
    }

    show_choices(contest.round, at)
    with Stdin = FakeStdin.new(typed) {
      var input = io.stdin()
      ask_step(edit contest, at, edit input)
    }
  }

  found = contest.look(facing)
  Reading {
    asked: Console.print.calls[earlier..].map(call => call.args.t),
    report: describe_look(contest, found, none),
    seekers_report: describe_look_to_seeker(facing, found),
  }
}

// What the report says of the child, after their total.
fn Reading.row(self, child: Child) -> Text { @report.lines()[1 + Int(child)][19..] }

test "a child is freed behind the seeker's back, and steps in the next turn" {
  var contest = cast([free(:ada, 1, -3), statue(:gus, 0, -2)])
  turn = type_turn(edit contest, [(:ada, "free gus")])
  expect turn.asked[1].ends_with("---+") and turn.asked[2] == "free Gus +5 fails 0/3"
  expect turn.row(:ada) == "(+8)   out of view" and turn.row(:gus) == "       FREED by Ada"
  expect turn.report.lines().size == 8

  _ = type_turn(edit contest, [(:gus, "w")])
  expect contest.round.hiders[6] == free(:gus, -1, -2)
}

test "a rescue at the 20th look counts" {
  var contest = cast([free(:ada, 1, -3), statue(:gus, 0, -2)])
  for _ in 1..20 { _ = type_turn(edit contest, []) }
  _ = type_turn(edit contest, [(:ada, "free gus")])
  ending = describe_ending(contest, :gus)
  expect contest.round.stage == :over and contest.scores.total(:ada) == 20 * 3 + 5
  expect ending.contains("  Gus (you)      0  free\n") and ending.contains("0 of 7 caught")
}

test "a child in plain sight isn't freed, and a seeker isn't told of the try" {
  var contest = cast([free(:ada, 0, 3), statue(:gus, 0, 2)]), untried = copy contest
  turn = type_turn(edit contest, [(:ada, "free gus")])
  expect turn.asked.has("free Gus +5 fails 3/3") and contest.round.hiders[6].is_caught
  expect turn.row(:ada) == "(+6)   hidden by Gus" and turn.row(:gus) == "(+1)   (standing still)"
  expect turn.report.lines()[8..] == ["Ada fails to free Gus."]
  expect turn.seekers_report == type_turn(edit untried, []).seekers_report
}

test "a child who's freed in view is still cover for that look" {
  var contest = cast([free(:ada, 0, 4), statue(:ben, 0, 3), statue(:gus, 0, 2)])
  turn = type_turn(edit contest, [(:ada, "free ben")])
  expect turn.row(:ada) == "(+9)   hidden by Ben and Gus"
  expect turn.row(:ben) == "(+1)   FREED by Ada" and turn.row(:gus) == "(+1)   (standing still)"
}

test "a child on the very edge of the view is freed, unless the rescuer is seen" {
  var contest = cast([free(:ada, 2, 0), statue(:ben, 2, 1)])
  unseen = type_turn(edit contest, [(:ada, "free ben")])
  expect unseen.asked.has("free Ben +5 fails 1/3")
  expect unseen.row(:ada) == "(+9)   out of view" and unseen.row(:ben) == "       FREED by Ada"

  contest = cast([free(:ada, 2, 2), statue(:ben, 2, 1)])
  seen = type_turn(edit contest, [(:ada, "free ben")])
  expect seen.row(:ada) == "       CAUGHT" and seen.row(:ben) == "       (standing still)"
  expect seen.report.ends_with("\nAda fails to free Ben.")
}

test "two rescuers are both named, a traitor isn't paid, and a seeker only reads FREED" {
  // The seeker turns to the east and the southeast, where Dev sidesteps, and then turns back.
  var contest = cast([free(:ada, -1, -4), free(:ben, 0, -2), free(:dev, 0, -1)])
  for facing in [Heading.northeast, :east] { _ = type_turn(edit contest, [], facing) }
  betrayal = type_turn(edit contest, [(:dev, "sw")], :southeast)
  expect betrayal.row(:ben) == "       CAUGHT, betrayed by Dev"
  _ = type_turn(edit contest, [(:ada, "ne")], :east)
  _ = type_turn(edit contest, [(:ada, "ne")], :northeast)
  expect contest.round.hiders[0] == free(:ada, 1, -2)

  turn = type_turn(edit contest, [(:ada, "free ben"), (:dev, "free ben")])
  expect turn.asked.filter(line => line.starts_with("free"))
    == ["free Ben +5 fails 0/3", "free Ben +0 fails 0/3"]
  expect turn.row(:ben) == "       FREED by Ada and Dev"
  expect turn.row(:ada) == "(+9)   out of view" and turn.row(:dev) == "(+4)   out of view"
  expect turn.seekers_report.lines()[1..4]
    == ["  Ada   out of view", "  Ben   FREED", "  Cleo  out of view"]
  expect seeker_view(contest.round.seeker, contest.round.hiders).hiders == []
}

test "one rescuer can fail while another frees the same child" {
  var contest = cast([free(:ada, 2, 0), statue(:ben, 2, 1), free(:cleo, 2, 2)])
  turn = type_turn(edit contest, [(:ada, "free ben"), (:cleo, "free ben")])
  expect turn.row(:ben) == "       FREED by Ada" and turn.row(:cleo) == "       CAUGHT"
  expect turn.report.lines()[8..] == ["Cleo fails to free Ben."]
}

test "a try that's refused or not understood costs no turn" {
  (typed, reply) = each(
    ("free ben", "Ben is too far away."),
    ("FREE Cleo", "Cleo isn't caught."),
    ("free ada", "Ada isn't caught."),
    ("free gus", "Gus isn't caught."),
    ("free", "That isn't a step."),
    ("free bob", "That isn't a step."),
    ("free ben ben", "That isn't a step."),
  )
  var contest = cast([free(:ada, 1, -2), statue(:ben, 3, -2), free(:cleo, 0, -2)])
  var untried = copy contest
  turn = type_turn(edit contest, [(:ada, "{typed}\ne")])
  plain_turn = type_turn(edit untried, [(:ada, "e")])
  expect turn.asked == plain_turn.asked + [reply, plain_turn.asked[2]]
  expect turn.report == plain_turn.report and contest.round == untried.round
}
