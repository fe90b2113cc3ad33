// These tests run the real main on a simulated machine.
import server/scenarios { CommandResult, run_command }

fn with_tool(scene: fn()) { scenarios.run(main, autostart: false, scene) }

fn refusal(arguments: Str) -> Text {
  result = run_command(arguments)
  expect result.exit_code == 2 and result.stdout == ""
  result.stderr.lines()[0]
}

test "prints the comparison, and then the smallest design" with scenarios {
  with_tool(() => {
    result = run_command("recip 8 8 --tables 3")
    expect result.exit_code == 0 and result.stderr == ""
    expect result.stdout.lines()[1..5].join("\n") == """
      # tables      bits  saving  split of the input, from its top bit
      #      1       896    1.0x  7 coarse + 1 ignored
      #      2       288    3.1x  5 coarse + 3 in 8 rows
      #      3       240    3.7x  3 coarse + 2 in 8 rows + 3 in 8 rows
      """

    expect result.stdout.ends_with("\ntotal size=240\n")
    expect run_command("recip 8 8 -t 2").stdout.ends_with("\ntotal size=288\n")
  })
}

test "--word counts memory in whole words" with scenarios {
  with_tool(() => {
    (_, design) = listing.read(run_command("recip 8 8 -w 8").stdout)
    expect design.coarse.width == 8 and design.corrections.all(part => part.width == 8)
    expect refusal("recip 8 8 --word 0")
      == "smalltables: --word: has to be from 1 to 32 (see --help)"
  })
}

test "--outputs prints what the printed tables give" with scenarios {
  with_tool(() => {
    (_, design) = listing.read(run_command("rsqrt 6 7").stdout)
    expected = List.filled_by(64, input => "{input} {design.output(input)}\n").join("")
    expect run_command("rsqrt 6 7 --outputs") == CommandResult { stdout: expected }
  })
}

test "an unknown function, or no tables at all, is refused" with scenarios {
  with_tool(() => {
    expect refusal("tan 8 8").starts_with("smalltables: FUNCTION has to be one of recip, sqrt")
    expect refusal("recip 8 8 --tables 0")
      == "smalltables: --tables: has to be at least 1 (see --help)"
  })
}

test "a width that's out of range is refused" with scenarios {
  with_tool(() => {
    expect refusal("recip 21 8") == "smalltables: INPUT_BITS: has to be from 1 to 20 (see --help)"
    expect refusal("recip 0 8") == "smalltables: INPUT_BITS: has to be from 1 to 20 (see --help)"
    expect refusal("recip 8 33") == "smalltables: OUTPUT_BITS: has to be from 1 to 32 (see --help)"
    expect refusal("recip 8 0") == "smalltables: OUTPUT_BITS: has to be from 1 to 32 (see --help)"
  })
}
