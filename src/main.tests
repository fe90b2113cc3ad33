// These tests run the real main on a simulated machine.
import server/scenarios { CommandResult, run_command }

fn with_tool(scene: fn()) { scenarios.run(main, autostart: false, scene) }

fn refusal(arguments: Str) -> Text {
  result = run_command(arguments)
  expect result.exit_code == 2 and result.stdout == ""
  result.stderr.lines()[0]
}

test "prints the full table" with scenarios {
  with_tool(() => {
    expect run_command("recip 2 8") == CommandResult { stdout: "256\n204\n170\n146\n" }
  })
}

test "a width that's out of range is refused" with scenarios {
  with_tool(() => {
    expect refusal("recip 21 8") == "smalltables: INPUT_BITS: has to be from 1 to 20 (see --help)"
    expect refusal("recip 0 8") == "smalltables: INPUT_BITS: has to be from 1 to 20 (see --help)"
    expect refusal("recip 8 33") == "smalltables: OUTPUT_BITS: has to be from 1 to 32 (see --help)"
    expect refusal("recip 8 0") == "smalltables: OUTPUT_BITS: has to be from 1 to 32 (see --help)"
  })
}
