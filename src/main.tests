// These tests run the real main on a simulated machine.
import server/scenarios { CommandResult, read_file, run_command }

fn with_tool(scene: fn()) { scenarios.run(main, autostart: false, scene) }

test "a seed gives the same SVG, whether it's printed or saved" with scenarios {
  set_time_limit(120s)
  with_tool(() => {
    printed = run_command("7")
    expect printed.exit_code == 0 and printed.stderr == ""
    expect printed.stdout.starts_with("<svg ") and printed.stdout.ends_with("</svg>\n")
    expect run_command("7 -o final.svg") == CommandResult {}
    expect read_file("final.svg") == printed.stdout
  })
}

test "a seed that's missing or isn't a whole number is refused" with scenarios {
  with_tool(() => {
    for arguments in ["", "moon", "1.5", "9223372036854775808"] {
      refused = run_command(arguments)
      expect refused.exit_code == 2 and refused.stdout == "" and refused.stderr.contains("SEED")
    }
  })
}
