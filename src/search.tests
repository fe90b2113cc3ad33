import ./check
import ./helpers { awkward_curves, every_split, formula_target }
import ./recipe { Recipe }
import ./target { Formula }

test "each finalist passes the check, and has more tables and less memory than the last" {
  target = formula_target(each(Formula.all), each(1, 2, 7), each(1, 7, 32))

  designs = finalists(target, 3)
  expect designs[0].corrections.is_empty()
  for index, design in designs {
    _ = check.checked_outputs(target, Recipe(target, design))
    expect design.corrections.size < 3
    if index > 0 {
      expect design.size() < designs[index - 1].size()
      expect design.corrections.size > designs[index - 1].corrections.size
    }
  }
}

test "input bits that the output can't show are left out of the table" {
  [design] = finalists(formula_target(:sqrt, 10, 4), 1) else panic("one table")
  expect design.split.coarse_bits == 3
}

test "more tables may be allowed than there are bits" {
  target = formula_target(:recip, 4, 8)
  expect finalists(target, Int.max_value()) == finalists(target, 5)
}

// The plain search and the claims both take this limit from the code, and README.md gives it.
expect max_guard_bits == 7

// The plain search, which fits every split.
fn plain_finalists(target: Target, max_tables: Int, word_bits: WordBits = 1) -> List<Design> {
  samples = Samples(target, word_bits)
  var designs = List<Design>()
  for group_count in 0..max_tables {
    passing = every_split(target, group_count).filter_map(split => samples.fit(split))
    best = passing.min_by(design => design.size()) else continue
    if designs.all(earlier => best.size() < earlier.size()) { designs.push(best) }
  }

  designs
}

test "the search finds what fitting every split finds" {
  (input_bits, max_tables) = each((1, 4), (3, 4), (5, 4), (7, 3), (10, 2))
  output_bits = each(1, input_bits, input_bits + 3, 32)
  target = formula_target(each(Formula.all), input_bits, output_bits)
  expect finalists(target, max_tables) == plain_finalists(target, max_tables)
}

test "with whole words, each width is rounded up before the splits are compared" {
  target = formula_target(each(:recip, :sin), 7, each(6, 9, 32))
  word_bits = each(8, 32)
  designs = finalists(target, 3, word_bits)
  expect designs == plain_finalists(target, 3, word_bits)
  for design in designs {
    expect ([design.coarse] + design.corrections).all(part => part.width % word_bits == 0)
  }
}

test "the search finds what fitting every split finds, wherever a curve bends" {
  target = each(awkward_curves())
  word_bits = each(1, 8)
  expect finalists(target, 4, word_bits) == plain_finalists(target, 4, word_bits)
}
