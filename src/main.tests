// These tests run the real main on a simulated machine. The helpers come first, and then the tests
// by subject.
//
// A change to the computer's play changes what each seed's round contains. So where a test depends
// on that, a comment says what it needs. Find a seed whose round has it, and take the names, turns
// and figures from that round.
import server/scenarios { run_command }
import ./children { Child }
import ./narrator { Search, Searches, Story, Tactics }

// For the tests that name no seed.
const usual_seed = 4

const readme: Str = embed "../README.md"

type Turn = Int where 1 <= it <= 20

fn with_game(scene: fn()) { scenarios.run(main, autostart: false, scene) }

// What the game prints for these lines of input.
fn transcript(input: Str, seed: Int = usual_seed) -> Text {
  game = run_command("--seed {seed}", input: input)
  expect game.exit_code == 0 and game.stderr == ""
  game.stdout
}

// What's printed after the title, the help and the first question.
fn after_opening(game: Str) -> Text {
  (_, some(rest)) = game.cut_text("or watch.\n") else panic("the game asks for no role")
  rest
}

// Types the story's input into the game, which has to print just the story's lines. Returns them.
fn retold(seed: Int, story: Story) -> Text {
  round = after_opening(transcript(story.typed, seed))
  expect round == story.lines.join("\n") + "\n"
  round
}

// What's printed before the first turn, and then in each turn.
fn turns_of(game: Str) -> List<Text> { game.split_text("\nTurn ").map(turn => "{turn}") }

// Leaves out the prompts, and the narrator's tries at turning too far.
fn reports_in(round: Str) -> List<Text> {
  round.lines()
    .filter(line => not line.starts_with("Your step") and line != "You can't turn that far.")
    .map(line => "{line}")
}

fn row_of(turn: Str, child: Child) -> Text {
  turn.lines().first_where(line => line.starts_with("  {child.title} (")) else panic("no row")
}

fn is_shown_caught(turn: Str, child: Child) -> Bool {
  ["CAUGHT", "(standing still)"].any(words => row_of(turn, child).contains(words))
}

fn call(names: Str) -> Text { "The seeker calls, \"I'm coming for {names}!\"\n" }

// What a seeker who faces that way reads from their first prompt of the turn on, if those are the
// replies and then their input ends.
fn asked_again(facing: Str, replies: [Str]) -> Text {
  question = "Your step and look? (such as sw left, stay right, or e to keep facing {facing})\n"
  question + replies.map(reply => "{reply}\n{question}").join("") + "You go home early.\n"
}

// --- Seeds, the help and typing ---

// Needs a watched round in which two children hide a third.
test "a seed repeats a round, and each turn says who was hidden by whom" with scenarios {
  with_game(() => {
    game = transcript("watch\nskip\n")
    expect game == transcript("watch\nskip\n")
    expect game.contains("  Ada (sly)     21 (+4)   hidden by Elsa and Finn\n")
    expect game.ends_with("Everyone is caught by turn 17. The seeker wins!\n")
  })
}

test "a seed that's made up is printed, and repeats the round" with scenarios {
  with_game(() => {
    game = run_command("", input: "watch\nskip\n")
    title = game.stdout.lines()[0]
    seed = title.strip_prefix("NOTHING TO HIDE BEHIND (seed ")?.strip_suffix(")")?.to_int()
      else panic("the title names no seed")
    expect game.exit_code == 0 and game.stdout == transcript("watch\nskip\n", seed)
  })
}

// Needs only that README.md's example is copied from the game.
test "README.md's first turn plays as it's shown" with scenarios {
  with_game(() => {
    shown = readme.split_text("```text\n").list()[1..].map(block => block.cut_text("```").0)
    expect ["tmp/main --seed 4", "Type `dev`", "Type `w`"].all(words => readme.contains(words))
    expect after_opening(transcript("dev\nw\n", seed: 4)).starts_with("\n{shown.join("")}\nTurn 2 ")
  })
}

test "a seed has to be a number" with scenarios {
  with_game(() => { expect run_command("--seed x").exit_code == 2 })
}

test "the help explains rescues, the call and the advice, in 80 columns" with scenarios {
  with_game(() => {
    help = after_opening(transcript("help\n"))
    for line in help.lines() { expect line.size <= 80 }
    for words in [
      "typing free",
      "5 for freeing",
      "caught are still cover",
      "seeker calls out",
      "leave out a freed child",
      "name a caught child who only seems to be missing",
      `"behind`,
      `"exposes`,
      `"-"`,
    ] {
      expect help.contains(words)
    }
  })
}

test "a question mark asks for help" with scenarios {
  with_game(() => {
    expect transcript("?\nada\n?\n") == transcript("help\nada\nhelp\n")
  })
}

test "quitting and running out of input both end the game" with scenarios {
  with_game(() => {
    expect transcript(each("", "quit\n", "ada\n", "ada\nquit\nstay\n"))
      .ends_with("You go home early.\n")
  })
}

test "a mistake costs no turn" with scenarios {
  with_game(() => {
    game = transcript("nobody\n  DEV \nup\n\nn n\nhelp\n")
    expect game.count("That's nobody here.") == 1 and game.count("That isn't a step.") == 3
    expect game.count("The only cover") == 2 and not game.contains("\nThe seeker looks")
  })
}

// Needs a hider for whom one of the two steps is allowed.
test "a heading can be typed in full" with scenarios {
  with_game(() => {
    expect transcript("dev\nsouthwest\nnorth\n") == transcript("dev\nsw\nn\n")
  })
}

test "a line can end in CR LF, and the last needs no ending" with scenarios {
  with_game(() => {
    expect transcript("dev\r\nsw\r\nn") == transcript("dev\nsw\nn\n")
  })
}

// --- Watching ---

test "a watcher reads what really happened, and the seeker moves as if the unseen weren't there" (
  seed: Int,
  skip_at: Turn,
) with scenarios {
  with_game(() => { _ = retold(seed, narrator.watch(seed, skip_at)) })
}

// Needs a round that lasts more than three turns.
test "anything but skip alone watches the next turn" with scenarios {
  with_game(() => {
    game = transcript("watch\nbanana\nskip now\n")
    expect game == transcript("watch\n\n\n") and game.ends_with("You go home early.\n")
    turns = turns_of(game)[1..]
    expect turns.size == 3
    for turn in turns {
      expect turn.contains("+---") and turn.contains("Press Enter")
    }
  })
}

// Needs a round that the seeker wins with seven catches, so nobody is freed.
test "the seeker wins by catching everyone" with scenarios {
  with_game(() => {
    game = transcript("watch\nskip\n", seed: 8)
    expect game.count("CAUGHT") == 7
    expect game.ends_with("Everyone is caught by turn 6. The seeker wins!\n")
  })
}

// Needs four rounds: one that a single hider wins, one with a three-way tie, one that the seeker
// wins early, and one that the seeker wins at the 20th look.
test "each kind of ending is told truly" with scenarios {
  (seed, ending) = each(
    (1, "It's suppertime, with 5 of 7 caught. Ben wins!"),
    (1824, "Elsa, Finn and Gus share the win!"),
    (8, "by turn 6. The seeker wins!"),
    (2, "by turn 20. The seeker wins!"),
  )
  with_game(() => {
    expect retold(seed, narrator.watch(seed, skip_at: 20)).ends_with("{ending}\n")
  })
}

// Needs a round that the seeker wins, whose last map has empty ground in view behind Ada, and no
// larger child's cover there.
test "once everyone is caught, the map doesn't have Ada as her own cover" with scenarios {
  with_game(() => {
    expect transcript("watch\nskip\n", seed: 42).contains("""
      |           . . a . . . . . . . . . . . |
      |           g f . . . . . . . . . . . . |
      """)
  })
}

// --- Hiding ---

test "a hider reads what really happened, however they step" (
  seed: Int,
  player: Child,
  tactics: Tactics,
  skip_at: Turn,
) with scenarios {
  with_game(() => {
    _ = retold(seed, narrator.hide(seed, player, tactics, skip_at))
  })
}

// Needs rounds that have all of the listed words between them. Ben runs south to reach the edge.
test "each hider is told truly of ducks, cover, betrayals and refusals" with scenarios {
  with_game(() => {
    var told = retold(4, narrator.hide(4, :ben, [:runs(:south)], skip_at: 1))
    for seed in [4, 5] {
      for player in Child.all {
        told += retold(seed, narrator.hide(seed, player, [:plays(:sly)], skip_at: 1))
      }
    }

    // These rounds have to keep reaching the rarer lines.
    for words in [
      "You duck",
      "behind ",
      "exposes ",
      "seen for sure",
      "risk 1/3",
      "risk 2/3",
      "betrayed by",
      "off the plain",
      "The seeker is standing there",
      "Gus is standing there",
    ] {
      expect told.contains(words)
    }
  })
}

// Needs a seed at which the seven players' rounds have all of the listed words between them.
test "a rescuer is told truly of their chances, and of how each try went" with scenarios {
  with_game(() => {
    var told = ""
    for player in Child.all {
      told += retold(7, narrator.hide(7, player, [:helps], skip_at: 1))
    }

    for words in [
      "FREED by", "fails to free", "fails 0/3", "fails 1/3", "fails 2/3", "fails 3/3",
      "too far away",
    ] {
      expect told.contains(words)
    }
  })
}

// Needs a player who always stays, and is caught before the last look and never freed.
test "a hider steps until they're caught, and then watches" with scenarios {
  with_game(() => {
    game = transcript("Gus\n" + "stay\n".repeat(20))
    (before, some(after)) = game.cut_text("Press Enter") else panic("Gus is never caught")
    expect before.contains("[G]") and before.contains("Your step, Gus?")
    expect after.contains("[g]") and not after.contains("Your step")
    expect after.contains("Final scores")
  })
}

// Needs a player who always stays, and is caught, freed some turns later and then caught again,
// with the round still going.
test "being freed ends a skip, and it's offered again at the next catch" with scenarios {
  with_game(() => {
    game = transcript("dev\n" + "stay\n".repeat(5) + "skip\nstay\nstay\n", seed: 1)
    turns = turns_of(game)
    expect turns[5].contains("type skip") and turns[9].contains("FREED by Elsa")
    for turn in turns[6..10] {
      expect not turn.contains("+---") and not turn.contains("type skip")
    }

    expect turns[10].contains("[D]") and turns[10].contains("Your step, Dev?")
    expect turns[11].contains("[d]") and turns[11].contains("type skip")
  })
}

// Needs a step behind cover and in scoring range, after which the seeker looks away from the spot.
test "a step behind cover isn't advised as double, when the seeker may look away" with scenarios {
  with_game(() => {
    (_, some(turn)) = transcript("ada\nw\nw\n", seed: 1).cut_text("Turn 2") else panic("no turn 2")
    expect turn.contains("  Ada (you)      7 (+4)   out of view\n")
    expect turn.contains("  w    +4  behind C\n")
  })
}

// Needs a step that's seen for sure and exposes five children, since that makes the advice's
// longest words.
test "the map fits in 80 columns when a step would expose five children" with scenarios {
  with_game(() => {
    game = transcript("gus\nne\nse\n", seed: 465)
    for line in game.lines() { expect line.size <= 80 }
    expect game.contains("  n    seen for sure, exposes BCDEF\n")
  })
}

// --- Seeking ---

test "a seeker reads what really happened, and nothing more" (seed: Int, searches: Searches)
    with scenarios {
  with_game(() => { _ = retold(seed, narrator.seek(seed, searches)) })
}

// Needs a seeker who only turns on the spot, and both catches a child and has one hidden in view.
test "a seeker hears who was hidden by whom, and sees no free hider or score till the end"
    with scenarios {
  with_game(() => {
    game = transcript("seeker\n" + "left\n".repeat(20))
    (round, some(ending)) = game.cut_text("Here's where") else panic("the round never ends")
    expect round.contains("hidden by") and round.contains("CAUGHT") and not round.contains("(+")
    for line in round.lines().filter(line => line.starts_with("|")) {
      expect line[..41] == line[..41].lower_ascii()
    }

    expect ending.contains("Final scores")
  })
}

// Needs rounds in which a seeker who heads south meets the edge and a caught child, and someone is
// freed.
test "a seeker is stopped by the edge and by a caught child, and hears who is freed"
    with scenarios {
  with_game(() => {
    var told = ""
    for seed in 1..=6 {
      told += retold(seed, narrator.seek(seed, [Search { heading: :south, swivel: :left }]))
    }

    expect told.contains("That's off the plain.") and told.contains("is standing there.")
    expect told.contains(" FREED\n")
  })
}

// Needs nobody caught on the seeker's way to the north edge.
test "a seeker's refused move changes nothing" with scenarios {
  with_game(() => {
    game = transcript("seeker\ne s\nfly\n" + "n\n".repeat(8))
    expect game.contains("You can't turn that far.") and game.contains("That isn't a step and")
    expect game.count("You look north.") == 7 and game.count("That's off the plain.") == 1
    expect game.contains("|                   @                   |  . in view")
  })
}

// Needs nobody caught on the seeker's way to the north edge.
test "a walk off the plain is refused for that, though it turns too far as well" with scenarios {
  with_game(() => {
    turns = turns_of(transcript("seeker\n" + "n\n".repeat(7) + "n s\n"))
    expect turns.size == 9
    expect turns[8].ends_with("---+\n" + asked_again("n", ["That's off the plain."]))
  })
}

// Needs a caught child just south of a seeker who faces southwest.
test "turning too far is refused for that, though a caught child is in the way" with scenarios {
  with_game(() => {
    turns = turns_of(transcript("seeker\n" + "s left\n".repeat(3) + "s n\ns left\n", seed: 1))
    replies = ["You can't turn that far.", "Ben is standing there."]
    expect turns.size == 5 and turns[4].ends_with("---+\n" + asked_again("sw", replies))
  })
}

// --- The seeker's call ---

// Needs a round that the seeker wins early, with a failed rescue in a turn before the last.
test "the seeker calls out who's left, after the rows and before the prompt" with scenarios {
  with_game(() => {
    turns = turns_of(transcript("watch\n" + "\n".repeat(5), seed: 8))
    for turn, names in [
      "Ada, Ben, Cleo, Dev, Elsa, Finn and Gus",
      "Ada, Ben, Cleo, Dev, Elsa, Finn and Gus",
      "Ada, Ben, Cleo, Finn and Gus",
      "Cleo and Finn",
      "Finn",
    ] {
      expect turns[turn + 1].contains("\n{call(names)}Press Enter")
    }

    expect turns[5].contains("(standing still)\nCleo fails to free Ada.\n{call("Finn")}")
    expect not turns[0].contains("coming for") and not turns[6].contains("The seeker calls")
    (report, _) = turns[6].cut_text("\n\nFinal scores")
    expect report.lines().last() is some(row) and row.starts_with("  Gus (sly)")
  })
}

// Needs a round that lasts all 20 turns.
test "the calls go on after a skip, but there's none after the 20th look" with scenarios {
  with_game(() => {
    game = transcript("watch\nskip\n", seed: 24)
    turns = turns_of(game)
    for turn in turns[6..20] { expect turn.ends_with("\n{call("Dev")}") }
    expect game.count("The seeker calls") == 19 and not turns[20].contains("The seeker calls")
    expect game.ends_with("It's suppertime, with 6 of 7 caught. Gus wins!\n")
  })
}

// Needs a player who always stays, and is caught before the round's last look.
test "the player is called by name, and still hears the calls once they're caught" with scenarios {
  with_game(() => {
    turns = turns_of(transcript("gus\n" + "stay\n".repeat(20), seed: 8))
    expect turns[3].ends_with("\n{call("Ada, Ben, Cleo, Finn and Gus")}")
    expect turns[4].contains("\n{call("Cleo and Finn")}Press Enter")
  })
}

// Any seed will do.
test "a human seeker makes no calls" with scenarios {
  with_game(() => {
    story = narrator.seek(8, [Search { heading: none, swivel: :right }])
    round = after_opening(transcript("seeker\n" + "right\n".repeat(20), seed: 8))
    expect round.contains("Final scores") and not round.contains("The seeker calls")
    expect reports_in(round) == reports_in(retold(8, story))
  })
}

test "whenever a call is wrong, it's in a way that the help gives" (seed: Int) with scenarios {
  with_game(() => {
    turns = turns_of(transcript("watch\nskip\n", seed))
    help = turns[0]
    for at, turn in turns {
      (_, some(named)) = turn.cut_text("I'm coming for") else continue
      for child in Child.all {
        (is_named, is_caught) = (named.contains(child.title), is_shown_caught(turn, child))
        if is_named and is_caught { expect help.contains("name a caught child") }
        if not is_named and not is_caught {
          expect turns[1..=at].any(earlier => row_of(earlier, child).contains("FREED"))
          expect help.contains("leave out a freed child")
        }
      }
    }
  })
}

// Needs a rescue that the seeker only discovers some turns later.
test "a freed child isn't called for until the seeker finds them missing" with scenarios {
  with_game(() => {
    turns = turns_of(transcript("watch\nskip\n", seed: 1))
    expect turns[13].lines().any(row => row.starts_with("  Elsa") and row.contains("FREED"))
    for turn in turns[13..16] { expect turn.ends_with(call("Ben and Dev")) }
    expect turns[16].ends_with(call("Ben, Dev and Elsa"))
  })
}

// Needs a caught child, before any rescue, whom the seeker expects to see but who's hidden by
// someone that it doesn't know is there.
test "a caught child can be called for, though nobody has been freed" with scenarios {
  with_game(() => {
    turns = turns_of(transcript("watch\nskip\n", seed: 21))
    expect turns[1..=4].all(turn => not turn.contains("FREED"))
    expect is_shown_caught(turns[4], :cleo) and turns[4].ends_with(call("Ada, Cleo, Dev and Finn"))
  })
}

// Needs a freed child whose old spot is in plain sight and empty, but behind where the seeker
// remembers a larger caught child, who has gone too.
test "a freed child isn't called for, though their empty spot is in view" with scenarios {
  with_game(() => {
    // The seeker last saw Ben three paces east of the middle and four south, just east of Cleo.
    turn = turns_of(transcript("watch\n" + "\n".repeat(15), seed: 173))[15]
    expect turn.contains("| . . . . # # d # # # # C . . . .       |")
    expect not is_shown_caught(turn, :ben) and turn.contains(call("Ada"))
  })
}

// Needs a look that catches the last child whom the seeker is after, while others have been freed
// without its knowing, and are out of sight.
test "a seeker who remembers catching all seven calls for those out of sight" with scenarios {
  with_game(() => {
    turns = turns_of(retold(82, narrator.watch(82, skip_at: 1)))
    expect turns[10].ends_with(call("Ada, Ben and Cleo"))
      and turns[12].ends_with(call("Ada and Ben"))
  })
}
