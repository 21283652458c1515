// Plays one turn with computer children in every role.
fn Contest.play_turn(edit self, edit seeker: Seeker) -> List<Verdict> {
  plan = seeker.plan()
  @walk(plan.spot)
  @scurry(none)
  found = @look(plan.facing)
  seeker.notice(@round.glimpse())
  found
}

test "computer children play a round to its end without a refused move" {
  seed = each(-1, 0, 1, 2, 3, Int.max_value())
  var contest = Contest.new(seed), seeker = computer_seeker(seed)
  while contest.round.stage is not :over { _ = contest.play_turn(edit seeker) }
  expect contest.round.turn == 20 or contest.round.hiders.all(hider => hider.is_caught)
}
