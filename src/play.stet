// The conversation with the player.
part proofs/play

import io
import ./advice { describe_rescues, describe_steps }
import ./children { Child }
import ./commands { Role, Stride, parse_command, parse_role, parse_search }
import ./contest { Contest, computer_seeker }
import ./drawing { Picture, hider_view, overview, seeker_view }
import ./help { help_text }
import ./plain { Heading }
import ./reports {
  describe_call, describe_ending, describe_look, describe_look_to_seeker, describe_looks,
  describe_refusal, describe_walk,
}
import ./round {
  Glimpse, Refusal, Round, can_swivel, has_nobody_free_in_sight, has_same_standing, last_turn,
}
import ./seeking { Seeker, is_among }
import ./sight { Pose }
import ./verdicts { is_in_plain_sight }

// The player has typed quit, or their input has ended.
type Quit {}

pub fn play(seed: Int) {
  Console.print("NOTHING TO HIDE BEHIND (seed {seed})\n\n{help_text()}")
  var input = io.stdin()
  play_role(seed, edit input) catch Quit(_) { Console.print("You go home early.") }
}

fn play_role(seed: Int, edit input: io.Reader) {
  match ask_role(edit input) {
    :seeker => seek(seed, edit input)
    :hider(child) => hide_or_watch(seed, child, edit input)
    :watcher => hide_or_watch(seed, none, edit input)
  }
}

fn seek(seed: Int, edit input: io.Reader) {
  var contest = Contest.new(seed)
  while contest.round.stage is not :over {
    Console.print(
      "\nTurn {contest.round.turn} of {last_turn}. You're facing {contest.round.seeker.facing}."
    )
    show(seeker_view(contest.round.seeker, contest.round.hiders))
    plan = ask_search(contest.round, edit input)
    contest.walk(plan.spot) catch _ { panic("the walk was checked when it was typed") }
    contest.scurry(none)
    found = contest.look(plan.facing) catch _ { panic("the look was checked when it was typed") }
    Console.print(describe_look_to_seeker(plan.facing, found))
  }

  Console.print("\nHere's where everyone ended up.")
  show(overview(contest.round.seeker, contest.round.hiders))
  Console.print("\n" + describe_ending(contest, none))
}

fn hide_or_watch(seed: Int, player: Child?, edit input: io.Reader) {
  // This holds both the computer seeker and the whole round, so it's where the seeker could cheat.
  // It walks and looks just as it planned.
  claim before Round.walk(_, to) { last Seeker.plan returned planned and to == planned.spot }
  claim before Round.look(_, facing) {
    last Seeker.plan returned planned and facing == planned.facing
  }

  // It's only given a glimpse of the round as the latest look left it, and no peek between looks.
  claim before Seeker.notice(_, glimpse) {
    last Round.look(looked) returned _
      and last Round.glimpse(glimpsed) returned latest
      and glimpsed == looked
      and glimpse == latest
  }

  claim before Round.glimpse(glimpsed) { last Round.look(looked) returned _ and looked == glimpsed }

  // It starts from the seed, and nothing changes it but its own planning and those glimpses.
  claim computer_seeker.calls.size <= 1
  claim before computer_seeker(given) { given == seed }
  claim before Seeker.plan(planner) {
    (Seeker.notice never called
        and last computer_seeker returned fresh
        and identical(planner, fresh))
      or (last Seeker.notice(noticed) returned _ and identical(planner, noticed))
  }

  claim before Seeker.notice(noticer, _) {
    last Seeker.plan(planner) returned _ and identical(noticer, planner)
  }

  // It plans once and notices once for each look, so a plan that would miss can't be drawn again.
  claim before Seeker.plan(_) {
    Seeker.plan.calls.size == Round.look.calls.size
      and Seeker.notice.calls.size == Round.look.calls.size
  }

  // Its call comes from that same memory and glimpse, once for each look but the last.
  claim before Seeker.quarry(caller, glimpse) {
    last Seeker.notice(noticed, latest) returned _
      and identical(caller, noticed)
      and glimpse == latest
  }

  claim before describe_call(named) { last Seeker.quarry returned quarry and named == quarry }
  claim before describe_call(_) {
    last Round.look(looked) returned _ and looked.stage is not :over
  }

  claim before Seeker.plan(_) { describe_call.calls.size == Round.look.calls.size }

  // Nobody who's standing in plain sight is named.
  claim before describe_call(named) {
    last Round.look(looked) returned _ and every hider in looked.hiders {
      if is_in_plain_sight(looked.seeker, looked.hiders, hider) { not named.has(hider.child) }
    }
  }

  // Somebody is named, and so is everyone who has never been caught.
  claim before describe_call(named) { not named.is_empty() }
  claim before describe_call(named) {
    last Round.look(looked) returned _ and every child in Child.all {
      if looked.has_never_caught(child) { named.has(child) }
    }
  }

  var contest = Contest.new(seed), seeker = computer_seeker(seed), is_skipping = false
  while contest.round.stage is not :over {
    invariant misses_nobody(seeker, contest.round)

    plan = seeker.plan()
    Console.print("\n" + describe_walk(contest.round.turn, contest.round.seeker.spot, plan.spot))
    if contest.round.hiders.any(hider => player == hider.child and hider.spot == plan.spot) {
      Console.print("You duck around the seeker, to the spot that they left.")
    }

    contest.walk(plan.spot) catch _ { panic("the computer seeker's walk is allowed") }
    contest.scurry(player)
    if contest.round.stage is :step(at) {
      show_choices(contest.round, at)
      ask_step(edit contest, at, edit input)
      contest.scurry(player)
    }

    found = contest.look(plan.facing) catch _ { panic("the computer seeker's look is allowed") }
    glimpse = contest.round.glimpse()
    proof a_free_child_is_unseen(contest.round, glimpse)
    prove misses_nobody(seeker, contest.round)
    seeker.notice(glimpse)

    // A player who's still hiding, or has just been freed, gets the map with their next step.
    is_hiding = contest.round.hiders.any(hider => player == hider.child and not hider.is_caught)
    if is_hiding { is_skipping = false }
    is_over = contest.round.stage is :over
    if is_over or not (is_hiding or is_skipping) {
      show(Picture { ..overview(contest.round.seeker, contest.round.hiders), player })
    }

    Console.print(describe_look(contest, found, player))
    if not is_over {
      proof a_call_misses_nobody(seeker, contest.round, glimpse)
      Console.print(describe_call(seeker.quarry(glimpse)))
    }

    if not (is_over or is_hiding or is_skipping) { is_skipping = ask_to_skip(edit input) }
  }

  Console.print("\n" + describe_ending(contest, player))
}

fn show(picture: Picture) { Console.print(picture.beside(picture.key())) }

// The map and the advice, for the hider at position `at`.
fn show_choices(round: Round, at: Size) {
  picture = hider_view(round.seeker, round.hiders, round.hiders[at].child)
  advice = describe_steps(round, at)
  Console.print("The next look will be {describe_looks(round.seeker)}.")
  Console.print(picture.beside(["If nobody else moves:"] + advice + [""] + picture.key()))
  for line in describe_rescues(round, at) { Console.print(line) }
}

// Returns the words of the reply in lower case, once it's neither help nor quit.
fn ask(question: Str, edit input: io.Reader) -> List<Text> {
  loop {
    Console.print(question)
    line = input.read_line() else fail Quit {}
    words: List<Text> = line.utf8_lossy().words().map(word => word.lower_ascii())
    match words {
      ["quit"] => fail Quit {}
      ["help"] | ["?"] => Console.print(help_text())
      else => return words
    }
  }
}

fn ask_role(edit input: io.Reader) -> Role {
  loop {
    words = ask("\nWho will you be? Type seeker, a hider's name such as Dev, or watch.", edit input)
    if parse_role(words) is some(role) { return role }
    Console.print("That's nobody here.")
  }
}

// Asks the hider at position `at` until they give a move that's allowed, and makes it.
fn ask_step(edit contest: Contest, at: Size, edit input: io.Reader) {
  claim has_same_standing(old contest.round, contest.round)

  hider = contest.round.hiders[at]
  question = "Your step, {hider.child.title}? (n, ne, e, se, s, sw, w, nw or stay)"
  loop {
    command = parse_command(ask(question, edit input)) else {
      Console.print("That isn't a step.")
      continue
    }

    match command {
      :step(stride) => contest.step(stride.from(hider.spot))
      :free(captive) => contest.try_to_free(captive)
    } catch refusal {
      Console.print(describe_refusal(refusal))
      continue
    }

    return
  }
}

// Asks the seeker until they give a walk and a look that are both allowed.
fn ask_search(round: Round, edit input: io.Reader) -> Pose {
  facing = round.seeker.facing
  question =
    "Your step and look? (such as sw left, stay right, or e to keep facing {facing.letters})"
  loop {
    (stride, look) = parse_search(ask(question, edit input), facing) else {
      Console.print("That isn't a step and a look.")
      continue
    }

    return check_search(round, stride, look) catch refusal {
      Console.print(describe_refusal(refusal))
      continue
    }
  }
}

// The look is checked now, since the walk can't be taken back once the hiders have stepped.
fn check_search(round: Round, stride: Stride, look: Heading) -> Pose {
  to = stride.from(round.seeker.spot)
  if not can_swivel(round.seeker.facing, look) { fail Refusal.turns_too_far }
  if round.walk_refusal(to) is some(refusal) { fail refusal }
  Pose { spot: to, facing: look }
}

fn ask_to_skip(edit input: io.Reader) -> Bool {
  ask("Press Enter to watch the next turn, or type skip to hear the rest.", edit input) == ["skip"]
}
