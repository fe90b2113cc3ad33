// These tests run the real main on a simulated machine.
import server/scenarios { CommandResult, run_command }

fn with_tool(scene: fn()) { scenarios.run(main, autostart: false, scene) }

fn refusal(arguments: Str) -> Text {
  result = run_command(arguments)
  expect result.exit_code == 2 and result.stdout == ""
  result.stderr.lines()[0]
}

// test/reproduce.py shows that these words are true. This notices any change to them.
test "prints README.md's example, word for word" with scenarios {
  with_tool(() => {
    stdout = """
      # The smallest design for each number of tables that saves memory. The last is chosen.
      # tables      bits  saving  split of the input, from its top bit
      #      1       160    1.0x  5 coarse + 1 ignored
      #      2        88    1.8x  4 coarse + 2 in 4 rows

      # y / 2^6 is 1/x, where x = 1 + i / 2^6. Sizes are in bits.
      # To work out y from i, where ~t is -t - 1:
      #   sum = offset + coarse[i >> (input_bits - index_bits)]
      #   for each correction table:
      #     half = 1 << (group_bits - 1)
      #     row = (i >> (input_bits - row_bits)) << (group_bits - 1)
      #     column = (i >> shift) & (half + half - 1)
      #     t = table[row + column - half] if column >= half else ~table[row + half - 1 - column]
      #     sum = sum + t if corrections are added, or sum - t if they're subtracted
      #   y = sum >> guard_bits

      function=recip input_bits=6 output_bits=6
      guard_bits=0 offset=32 corrections=subtracted

      coarse index_bits=4 entries=16 width=5 size=80
        30, 26, 23, 20, 18, 15, 13, 11,
         9,  8,  6,  5,  3,  2,  1,  0,

      correction row_bits=2 group_bits=2 shift=0 entries=8 width=1 size=8
        0, 1, 0, 0, 0, 0, 0, 0,

      total size=88

      """

    expect run_command("recip 6 6 --tables 2") == CommandResult { stdout }
  })
}

test "prints the comparison, and then the smallest design" with scenarios {
  with_tool(() => {
    result = run_command("recip 8 8 --tables 3")
    expect result.exit_code == 0 and result.stderr == ""
    expect result.stdout.lines()[1..5].join("\n") == """
      # tables      bits  saving  split of the input, from its top bit
      #      1       896    1.0x  7 coarse + 1 ignored
      #      2       288    3.1x  5 coarse + 3 in 8 rows
      #      3       240    3.7x  3 coarse + 2 in 8 rows + 3 in 8 rows
      """

    expect result.stdout.ends_with("\ntotal size=240\n")
    expect run_command("recip 8 8 -t 2").stdout.ends_with("\ntotal size=288\n")
  })
}

test "--word counts memory in whole words" with scenarios {
  with_tool(() => {
    (_, design) = listing.read(run_command("recip 8 8 -w 8").stdout)
    expect design.coarse.width == 8 and design.corrections.all(part => part.width == 8)
    expect refusal("recip 8 8 --word {each(0, 33)}")
      == "smalltables: --word: has to be from 1 to 32 (see --help)"
  })
}

test "--outputs prints what the printed tables give" with scenarios {
  with_tool(() => {
    (_, design) = listing.read(run_command("rsqrt 6 7").stdout)
    expected = List.filled_by(64, input => "{input} {design.output(input)}\n").join("")
    expect run_command("rsqrt 6 7 --outputs") == CommandResult { stdout: expected }
  })
}

// slow/every_width.sh does this for the wider inputs too.
test "there's a design for every function and pair of widths, up to 8 input bits" {
  function = each(Function.all)
  for input_bits in 1..=8 {
    for output_bits in 1..=32 {
      options = Options { function, input_bits, output_bits, outputs: true }
      expect report(Target { function, input_bits, output_bits }, options).lines().size
        == 1 << input_bits
    }
  }
}

test "an unknown function, or no tables at all, is refused" with scenarios {
  with_tool(() => {
    expect refusal("tan 8 8").starts_with("smalltables: FUNCTION has to be one of recip, sqrt")
    expect refusal("recip 8 8 --tables 0")
      == "smalltables: --tables: has to be at least 1 (see --help)"
  })
}

test "a width that's out of range is refused" with scenarios {
  with_tool(() => {
    expect refusal("recip 21 8") == "smalltables: INPUT_BITS: has to be from 1 to 20 (see --help)"
    expect refusal("recip 0 8") == "smalltables: INPUT_BITS: has to be from 1 to 20 (see --help)"
    expect refusal("recip 8 33") == "smalltables: OUTPUT_BITS: has to be from 1 to 32 (see --help)"
    expect refusal("recip 8 0") == "smalltables: OUTPUT_BITS: has to be from 1 to 32 (see --help)"
  })
}
