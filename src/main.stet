import cli
import io
import ./picture
import ./request

// Covers a night in a crowded inn bed as a championship final, in one looping SVG.
data Options {
  seed: Int,       // a whole number; the same one always gives the same night
  out: cli.File?,  // save the SVG here, instead of printing it

  // put this sleeper in the bed: tinker, magistrate, widow, friar, sailor, midwife, drover, poet,
  // sergeant, baker, duchess or astronomer. There's room for four besides the first two. A name has
  // 1 to 12 characters
  guests: List<Text>,

  // make this sleeper heave, and put them in the bed if no --guest does
  champion: Text?,

  // let this sleeper sleep through the draft, and put them in the bed if nothing else does. They
  // only shiver when the cold is about to turn them over
  hardy: Text?,
}

Options is cli.Cli {
  seed as "SEED",
  out as "-o --out FILE",
  guests as "--guest ROLE[=NAME]",
  champion as "--champion ROLE",
  hardy as "--hardy ROLE"
}

fn main() -> u8 {
  options = cli.read<Options>("sleepers") catch e { return cli.report(e) }

  // cli keeps only the last of a repeated option, and a List's help would invite more than one.
  for option in ["champion", "hardy"] {
    if Env.args().count(word => word.cut('=').0 == "--{option}") > 1 {
      return cli.report(cli.invalid("sleepers", "there can only be one --{option}"))
    }
  }

  wanted = request.parse(options.guests, options.champion, options.hardy) catch e {
    return cli.report(cli.invalid("sleepers", e.message()))
  }

  svg = picture.draw(options.seed, wanted)
  io.save_or_print(options.out?.path(), add => add(svg)) catch e {
    return io.report(1, "sleepers: {e}")
  }

  0
}
