// The conversation with the player.
import ./contest { Contest, computer_seeker }
import ./drawing { overview }
import ./reports { describe_ending, describe_look, describe_walk }

pub fn play(seed: Int) {
  Console.print("NOTHING TO HIDE BEHIND (seed {seed})")
  var contest = Contest.new(seed), seeker = computer_seeker(seed)
  while contest.round.stage is not :over {
    plan = seeker.plan()
    Console.print("\n" + describe_walk(contest.round.turn, contest.round.seeker.spot, plan.spot))
    contest.walk(plan.spot) catch _ { panic("the seeker's walk is allowed") }
    contest.scurry(none)
    verdicts = contest.look(plan.facing) catch _ { panic("the seeker's look is allowed") }
    seeker.notice(contest.round.glimpse())
    Console.print(overview(contest.round.seeker, contest.round.hiders).beside([]))
    Console.print(describe_look(contest, verdicts))
  }

  Console.print("\n" + describe_ending(contest))
}
