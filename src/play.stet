// The conversation with the player.
part proofs/play

import io
import ./advice { describe_rescues, describe_steps }
import ./children { Child }
import ./commands { Role, Stride, parse_command, parse_role, parse_search }
import ./contest { Contest, computer_seeker, follows_a_look }
import ./drawing { Picture, hider_view, overview, seeker_view }
import ./help { help_text }
import ./plain { Heading, Spot }
import ./reports {
  describe_call, describe_ending, describe_look, describe_look_to_seeker, describe_looks,
  describe_refusal, describe_walk,
}
import ./round {
  Glimpse, Refusal, Round, can_swivel, has_nobody_free_in_sight, has_same_standing, last_turn,
}
import ./seeking { Seeker, is_among }
import ./sight { Pose }
import ./verdicts { Findings, is_in_plain_sight }

// The player has typed quit, or their input has ended.
type Quit {}

pub fn play(seed: Int) {
  Console.print("NOTHING TO HIDE BEHIND (seed {seed})\n\n{help_text()}")
  var input = io.stdin()
  play_role(seed, edit input) catch Quit(_) { Console.print("You go home early.") }
}

fn play_role(seed: Int, edit input: io.Reader) {
  match ask_role(edit input) {
    :seeker => seek(seed, edit input)
    :hider(child) => hide_or_watch(seed, child, edit input)
    :watcher => hide_or_watch(seed, none, edit input)
  }
}

fn seek(seed: Int, edit input: io.Reader) {
  var contest = Contest.new(seed)
  while contest.round.stage is not :over {
    Console.print(
      "\nTurn {contest.round.turn} of {last_turn}. You're facing {contest.round.seeker.facing}."
    )
    show(seeker_view(contest.round.seeker, contest.round.hiders))
    plan = ask_search(contest.round, edit input)
    contest.walk(plan.spot) catch _ { panic("the walk was checked when it was typed") }
    contest.scurry(none)
    found = contest.look(plan.facing) catch _ { panic("the look was checked when it was typed") }
    Console.print(describe_look_to_seeker(plan.facing, found))
  }

  Console.print("\nHere's where everyone ended up.")
  show_overview(contest.round, none)
  Console.print("\n" + describe_ending(contest, none))
}

// This holds both the computer seeker and the whole round, so it's where the seeker could cheat.
// Its claims cover the helpers that it calls, and their terms are in proofs/play.stet.
fn hide_or_watch(seed: Int, player: Child?, edit input: io.Reader) {
  // The seeker walks and looks just as it planned, and can't draw a plan again if it would miss.
  claim before Round.walk(_, to) { is_planned_walk(to) }
  claim before Round.look(_, facing) { is_planned_look(facing) }
  claim before Seeker.plan(_) { has_planned_and_noticed_once_a_look() }

  // It's only given a glimpse of the round as the latest look left it, and no peek between looks.
  claim before Round.glimpse(glimpsed) { is_as_the_look_left_it(glimpsed) }
  claim before Seeker.notice(_, glimpse) { is_of_the_latest_look(glimpse) }

  // It starts from the seed, and nothing changes it but its own planning and those glimpses.
  claim computer_seeker.calls.size <= 1
  claim before computer_seeker(given) { given == seed }
  claim before Seeker.plan(planner) { is_fresh_or_as_it_last_noticed(planner) }
  claim before Seeker.notice(noticer, _) { is_as_it_last_planned(noticer) }

  // Its call comes from that same memory and glimpse, once for each look but the last.
  claim before Seeker.quarry(caller, glimpse) { has_just_noticed(caller, glimpse) }
  claim before describe_call(named) { last Seeker.quarry returned quarry and named == quarry }
  claim before describe_call(_) { is_round_going_on() }
  claim before Seeker.plan(_) { describe_call.calls.size == Round.look.calls.size }

  // The call names somebody, nobody in plain sight, and everyone who has never been caught.
  claim before describe_call(named) { not named.is_empty() }
  claim before describe_call(named) { has_nobody_in_plain_sight(named) }
  claim before describe_call(named) { has_all_who_were_never_caught(named) }

  var contest = Contest.new(seed), seeker = computer_seeker(seed), audience = Audience { player }
  loop {
    invariant misses_nobody(seeker, contest.round)

    plan = seeker.plan()
    report_walk(contest.round, plan.spot, player)
    contest.walk(plan.spot) catch _ { panic("the computer seeker's walk is allowed") }
    move_hiders(edit contest, player, edit input)
    spec before_look = contest.round
    found = contest.look(plan.facing) catch _ { panic("the computer seeker's look is allowed") }
    proof a_look_misses_nobody(seeker, before_look, contest.round)

    glimpse = contest.round.glimpse()
    proof a_free_child_is_unseen(contest.round, glimpse)
    seeker.notice(glimpse)

    if contest.round.stage is :over { return report_last_look(contest, found, player) }
    proof a_call_misses_nobody(seeker, contest.round, glimpse)
    audience.report_look(contest, found, seeker.quarry(glimpse), edit input)
  }
}

// For a walk that the seeker is about to take.
fn report_walk(round: Round, to: Spot, player: Child?) {
  Console.print("\n" + describe_walk(round.turn, round.seeker.spot, to))
  if round.hiders.any(hider => player == hider.child and hider.spot == to) {
    Console.print("You duck around the seeker, to the spot that they left.")
  }
}

// Gives each free hider their go, and asks the player for theirs.
fn move_hiders(edit contest: Contest, player: Child?, edit input: io.Reader) {
  claim has_same_standing(old contest.round, contest.round)

  contest.scurry(player)
  if contest.round.stage is :step(at) {
    show_choices(contest.round, at)
    ask_step(edit contest, at, edit input)
    contest.scurry(player)
  }
}

// Whoever is reading a round that the computer seeks in. With no player, they only watch.
type Audience { player: Child?, mode: Mode = :watching }

type Mode =
  | hiding    // They're free, so they get their map with their next step.
  | watching  // They get a map and a pause with each look.
  | skipping  // They get neither, unless they're freed.

// For a look that doesn't end the round. The seeker then calls out for `quarry`.
fn Audience.report_look(
  edit self,
  contest: Contest,
  found: Findings,
  quarry: [Child],
  edit input: io.Reader,
) {
  is_free = contest.round.hiders.any(hider => @player == hider.child and not hider.is_caught)
  @mode = next_mode(@mode, is_free)

  if @mode is :watching { show_overview(contest.round, @player) }
  Console.print(describe_look(contest, found, @player))
  Console.print(describe_call(quarry))
  if @mode is :watching and ask_to_skip(edit input) { @mode = :skipping }
}

table next_mode(mode: Mode, is_free: Bool) -> Mode {
  _                    | true  => :hiding
  :hiding or :watching | false => :watching
  :skipping            | false => :skipping
}

// The last look always has its map, and has no call.
fn report_last_look(contest: Contest, found: Findings, player: Child?) {
  show_overview(contest.round, player)
  Console.print(describe_look(contest, found, player))
  Console.print("\n" + describe_ending(contest, player))
}

fn show_overview(round: Round, player: Child?) {
  show(Picture { ..overview(round.seeker, round.hiders), player })
}

fn show(picture: Picture) { Console.print(picture.beside(picture.key())) }

// The map and the advice, for the hider at position `at`.
fn show_choices(round: Round, at: Size) {
  picture = hider_view(round.seeker, round.hiders, round.hiders[at].child)
  advice = describe_steps(round, at)
  Console.print("The next look will be {describe_looks(round.seeker)}.")
  Console.print(picture.beside(["If nobody else moves:"] + advice + [""] + picture.key()))
  for line in describe_rescues(round, at) { Console.print(line) }
}

// Returns the words of the reply in lower case, once it's neither help nor quit.
fn ask(question: Str, edit input: io.Reader) -> List<Text> {
  loop {
    Console.print(question)
    line = input.read_line() else fail Quit {}
    words: List<Text> = line.utf8_lossy().words().map(word => word.lower_ascii())
    match words {
      ["quit"] => fail Quit {}
      ["help"] | ["?"] => Console.print(help_text())
      else => return words
    }
  }
}

fn ask_role(edit input: io.Reader) -> Role {
  loop {
    words = ask("\nWho will you be? Type seeker, a hider's name such as Dev, or watch.", edit input)
    if parse_role(words) is some(role) { return role }
    Console.print("That's nobody here.")
  }
}

// Asks the hider at position `at` until they give a move that's allowed, and makes it.
fn ask_step(edit contest: Contest, at: Size, edit input: io.Reader) {
  claim has_same_standing(old contest.round, contest.round)

  hider = contest.round.hiders[at]
  question = "Your step, {hider.child.title}? (n, ne, e, se, s, sw, w, nw or stay)"
  loop {
    command = parse_command(ask(question, edit input)) else {
      Console.print("That isn't a step.")
      continue
    }

    match command {
      :step(stride) => contest.step(stride.from(hider.spot))
      :free(captive) => contest.try_to_free(captive)
    } catch refusal {
      Console.print(describe_refusal(refusal))
      continue
    }

    return
  }
}

// Asks the seeker until they give a walk and a look that are both allowed.
fn ask_search(round: Round, edit input: io.Reader) -> Pose {
  facing = round.seeker.facing
  question =
    "Your step and look? (such as sw left, stay right, or e to keep facing {facing.letters})"
  loop {
    (stride, look) = parse_search(ask(question, edit input), facing) else {
      Console.print("That isn't a step and a look.")
      continue
    }

    return check_search(round, stride, look) catch refusal {
      Console.print(describe_refusal(refusal))
      continue
    }
  }
}

// The look is checked now, since the walk can't be taken back once the hiders have stepped.
fn check_search(round: Round, stride: Stride, look: Heading) -> Pose {
  to = stride.from(round.seeker.spot)
  if not can_swivel(round.seeker.facing, look) { fail Refusal.turns_too_far }
  if round.walk_refusal(to) is some(refusal) { fail refusal }
  Pose { spot: to, facing: look }
}

fn ask_to_skip(edit input: io.Reader) -> Bool {
  ask("Press Enter to watch the next turn, or type skip to hear the rest.", edit input) == ["skip"]
}
