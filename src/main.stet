import cli
import io
import ./picture

// Covers a night in a crowded inn bed as a championship final, in one looping SVG.
data Options {
  seed: Int,       // a whole number; the same one always gives the same night
  out: cli.File?,  // save the SVG here, instead of printing it
}

Options is cli.Cli { seed as "SEED", out as "-o --out FILE" }

fn main() -> u8 {
  options = cli.read<Options>("sleepers") catch e { return cli.report(e) }
  svg = picture.of_seed(options.seed)
  io.save_or_print(options.out?.path(), add => add(svg)) catch e {
    return io.report(1, "sleepers: {e}")
  }

  0
}
