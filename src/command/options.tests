// Which command lines are accepted and which are refused, and the help.
import server/scenarios { CommandResult }
import ../main { numbered, run }

with scenarios

// Expects the command line to be refused, and returns the message.
fn refusal(arguments: Str) -> Text {
  result = run(arguments)
  expect result.exit_code == 2 and result.stdout == ""
  result.stderr.lines()[0]
}

test "an unknown function, or no tables at all, is refused" {
  expect refusal("tan 8 8").starts_with("smalltables: FUNCTION has to be one of recip, sqrt")
  expect refusal("recip 8 8 --tables 0")
    == "smalltables: --tables: has to be at least 1 (see --help)"
}

test "a width that's out of range is refused" {
  expect refusal("recip 21 8") == "smalltables: INPUT_BITS: has to be from 1 to 20 (see --help)"
  expect refusal("recip 0 8") == "smalltables: INPUT_BITS: has to be from 1 to 20 (see --help)"
  expect refusal("recip 8 33") == "smalltables: OUTPUT_BITS: has to be from 1 to 32 (see --help)"
  expect refusal("recip 8 0") == "smalltables: OUTPUT_BITS: has to be from 1 to 32 (see --help)"
}

test "only a curve may have no output bits" {
  expect run("curve 1 0 --outputs", "-3\n5") == CommandResult { stdout: "0 -3\n1 5\n" }
  expect refusal("curve 8 {each(-1, 33)}")
    == "smalltables: OUTPUT_BITS: has to be from 0 to 32 (see --help)"
}

test "a word has from 1 to 32 bits" {
  expect refusal("recip 8 8 --word {each(0, 33)}")
    == "smalltables: --word: has to be from 1 to 32 (see --help)"
}

test "--max is a whole number that's less than 2^40 from zero" {
  for y in ["400.5", "999.0", "1e3", "none"] {
    expect refusal("sqrt 8 8 --max {y}") == "smalltables: --max has to be an integer (see --help)"
  }

  for y in [1 << 40, -(1 << 40)] {
    expect refusal("sqrt 8 8 --max {y}")
      == "smalltables: --max: has to be less than 2^40 from zero (see --help)"
  }

  expect refusal("sqrt 8 8 --max 99999999999999999999")
    == "smalltables: --max is out of range (see --help)"

  for y in [(1 << 40) - 1, 1 - (1 << 40)] {
    expect run("curve 1 0 --max {y} --outputs", "{y}\n{y}")
      == CommandResult { stdout: "0 {y}\n1 {y}\n" }
  }
}

test "a --max that's a unit or more below a true value is refused" {
  (arguments, input, lowest) = each(
    ("recip 6 6 --max 63", "", 64),
    ("sqrt 8 8 --max 300 --outputs", "", 361),
    ("sin 8 8 --max -1", "", 255),
    ("curve 1 0 --max 999", "0\n1000", 1000),
    ("curve 1 0 --max -1", "0\n0", 0),
    ("curve 1 1 --max -10", "-4.37\n-40", -9),
  )

  why = "or an output would be a unit or more below its true value"
  expect run(arguments, input) == CommandResult {
    exit_code: 2,
    stderr: "smalltables: --max: has to be at least {lowest}, {why} (see --help)\n",
  }
}

test "a curve's fault is reported before a --max that's too low" {
  expect run("curve 1 0 --max 0", "5").stderr.contains("too few values")
  expect run("curve 2 0 --max 0", "5\n6\n7\n") == CommandResult {
    exit_code: 2,
    stderr: "smalltables: too few values: found 3, but needed 4\n",
  }
}

const cbrt_outputs_up_to_80 = [
  64, 64, 65, 65, 65, 65, 66, 66, 67, 67, 67, 67, 68, 68, 68, 68, 69, 69, 69, 69, 70, 70, 70, 70,
  71, 71, 72, 72, 72, 72, 73, 73, 73, 73, 74, 74, 74, 74, 75, 75, 75, 75, 75, 75, 76, 76, 76, 76,
  78, 78, 78, 78, 79, 79, 79, 79, 79, 79, 80, 80, 80, 80, 80, 80,
]

test "the last --max counts" {
  expect run("cbrt 6 6 --max 0 --max +80") == run("cbrt 6 6 --max 80")
  expect run("cbrt 6 6 --max 0 --max +80 --outputs")
    == CommandResult { stdout: numbered(cbrt_outputs_up_to_80) }
}

test "the help gives the form for a curve" {
  expect run("--help").stdout.contains("smalltables curve INPUT_BITS OUTPUT_BITS")
}

test "the help describes --max" {
  expect run("--help").stdout.contains("--max Y          the highest output")
}
