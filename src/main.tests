// These tests run the real main on a simulated machine.
import server/scenarios { run_command }

fn with_game(scene: fn()) { scenarios.run(main, autostart: false, scene) }

test "a seed repeats a round, and each turn says who was hidden by whom" with scenarios {
  with_game(() => {
    game = run_command("--seed 4")
    expect game == run_command("--seed 4")
    expect game.stdout.contains("  Ada (sly)     21 (+10)  hidden by Finn\n")
    expect game.stdout.ends_with("It's suppertime, with 6 of 7 caught. Ada wins!\n")
  })
}

test "a seed has to be a number" with scenarios {
  with_game(() => { expect run_command("--seed x").exit_code == 2 })
}
