// nothing-to-hide-behind [--seed N]
import cli
import io
import ./play { play }

// Hide-and-seek on an empty plain, where the only cover is the other players.
data Options {
  seed: Int?,  // play the round that has this number
}

Options is cli.Cli { seed as "--seed N" }

// A seed that's made up is short, so that it's easy to type again.
const fresh_seeds = 1_000_000

fn main() -> u8 {
  options = cli.read<Options>("nothing-to-hide-behind") catch e { return cli.report(e) }
  play(options.seed else Random.below(fresh_seeds)) catch e {
    return io.report(1, "nothing-to-hide-behind: {e}")
  }

  0
}
