// These tests run the real main on a simulated machine.
import server/scenarios { CommandResult, read_file, run_command, write_file }
import ./cast { Guest }

fn with_tool(scene: fn()) { scenarios.run(main, autostart: false, scene) }

test "a seed gives the same SVG, whether it's printed or saved" with scenarios {
  set_time_limit(120s)
  with_tool(() => {
    printed = run_command("7")
    expect printed.exit_code == 0 and printed.stderr == ""
    expect printed.stdout.starts_with("<svg ") and printed.stdout.ends_with("</svg>\n")
    expect run_command("7 -o final.svg") == CommandResult {}
    expect read_file("final.svg") == printed.stdout
  })
}

test "a seed that's missing or isn't a whole number is refused" with scenarios {
  with_tool(() => {
    for arguments in ["", "moon", "1.5", "9223372036854775808"] {
      refused = run_command(arguments)
      expect refused.exit_code == 2 and refused.stdout == "" and refused.stderr.contains("SEED")
    }
  })
}

test "a booking gives the same SVG, whatever the order of its options" with scenarios {
  set_time_limit(120s)
  with_tool(() => {
    printed = run_command("7 --guest drover --guest poet --guest duchess --champion astronomer")
    expect printed.exit_code == 0 and printed.stderr == ""
    for role in ["DROVER", "POET", "DUCHESS", "ASTRONOMER", "TINKER", "MAGISTRATE"] {
      expect printed.stdout.contains(">{role}</text>")
    }

    expect run_command("--champion astronomer --guest duchess 7 --guest poet --guest drover")
      == printed
  })
}

const refusals: List<(Text, Text)> = [
  ("--guest widow --guest friar --guest sailor --guest midwife --champion poet", "room for four"),
  ("--guest plumber=Sam", "plumber"),
  ("--guest poet=", "empty"),
  ("--guest 'poet=Bartholomew X'", "more than 12"),
  ("--guest 'poet=Sa\tm'", "control character"),
  ("--guest poet=Widow", "is a role"),
  ("--guest poet=Sam --guest 'baker= SAM '", "another guest's name"),
  ("--guest baker=Zoë --guest tinker=Zoe\u{308}", "the tinker's name is another guest's name"),
  ("--guest baker=POET\u{200b}", "the baker's name is a role"),
  ("--guest baker=\u{200d}", "the baker's name is empty"),
  ("--guest poet --guest poet", "more than one --guest"),
  ("--guest poet --guest poet=Lee", "the poet is in more than one --guest"),
  ("--champion poet --champion widow", "one --champion"),
  ("--champion poet --champion poet", "one --champion"),
  ("--champion=poet --champion=poet", "one --champion"),
  ("--hardy plumber", "no role plumber"),
  ("--hardy widow=Gran", "no role"),
  ("--hardy astronomer --hardy friar", "one --hardy"),
  ("--hardy=poet --hardy poet", "one --hardy"),
  ("--guest widow --guest friar --guest sailor --champion poet --hardy drover", "room for four"),
  ("--guest widow --guest friar --guest sailor --guest poet --hardy drover", "and hardy guest"),
]

test "a booking that's refused says why, and writes nothing" with scenarios {
  with_tool(() => {
    write_file("final.svg", "last night's")
    for (arguments, reason) in refusals {
      for output in ["", "-o final.svg"] {
        refused = run_command("4 {arguments} {output}")
        expect refused.exit_code == 2 and refused.stdout == "" and refused.stderr.contains(reason)
        expect read_file("final.svg") == "last night's"
      }
    }
  })
}

test "the help lists all twelve roles, and so does the refusal of any other" with scenarios {
  with_tool(() => {
    for listing in [
      run_command("--help").stdout,
      run_command("4 --guest plumber").stderr,
      run_command("4 --champion plumber").stderr,
      run_command("4 --hardy plumber").stderr,
    ] {
      expect Guest.all.all(guest => listing.contains(guest.name))
    }
  })
}

test "a name is on the plate and the bar in place of the role, as plain text" with scenarios {
  set_time_limit(120s)
  with_tool(() => {
    svg = run_command("4 --guest 'baker=<b>&' --guest tinker=Zoë").stdout
    expect svg.count(">&lt;b&gt;&amp;</text>") == 2 and svg.count(">Zoë</text>") == 2
    expect not svg.contains("<b>") and not svg.contains(">BAKER<") and not svg.contains(">TINKER<")
  })
}

test "a name heads its caption, before the role and the habit, and is in the commentary"
    with scenarios {
  set_time_limit(120s)
  with_tool(() => {
    svg = run_command("4 --guest tinker=Sam --guest 'magistrate=Aunt Jo'").stdout
    expect svg.contains(">Sam</tspan>") and not svg.contains("Tom Solder")
    expect svg.contains(">the tinker · trusts nobody with the saucepan<")
    expect svg.contains("Over goes Aunt Jo, for 45 inches.") and svg.contains("Sam’s ankle")
    expect svg.contains(">THE BAKER<") and svg.contains(">Bess Barm · must be left somewhere warm<")
  })
}

test "a name's own last mark ends a sentence" with scenarios {
  set_time_limit(120s)
  with_tool(() => {
    initials = run_command("4 --guest 'baker=Sam B.' --guest tinker=J.R.").stdout
    for caption in [
      "A classic turnover from Sam B. That bares two.",
      "Something has changed in Sam B. Even the mice have stopped.",
      "Over goes Sam B., for 45 inches. Two out in the cold.",
      "There. J.R.’s ankle. You cannot leave that unmarked at this level.",
    ] {
      expect initials.contains(">{caption}<")
    }

    asked = run_command("4 --guest 'baker=Who?' --guest poet=Zoe --guest friar=Zoë").stdout
    expect asked.contains(">A classic turnover from Who? That bares two.<")
    expect asked.count(">Zoe</text>") == 2 and asked.count(">Zoë</text>") == 2
  })
}

test "a named sleeper's lines don't call them he or she" with scenarios {
  set_time_limit(120s)
  with_tool(() => {
    svg = run_command("11 --guest tinker=Sam --guest magistrate=Jo --guest astronomer=Lee").stdout
    for caption in [
      "Sam has slept in ditches, and is remembering them fondly.",
      "Lee completes a rotation. The friar pays.",
      "The hem creeps toward Jo’s shoulder. Nobody has said a word.",
    ] {
      expect svg.contains(">{caption}<")
    }
  })
}

test "a name that reads as another sleeper's role is quoted" with scenarios {
  set_time_limit(120s)
  with_tool(() => {
    svg = run_command("4 --guest 'baker=the poet'").stdout
    name = "<tspan unicode-bidi='plaintext'>“the poet”</tspan>"
    expect svg.contains(">A classic turnover from {name}. That bares two.<")
  })
}
