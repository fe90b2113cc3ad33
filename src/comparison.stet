// Shows what each further table saves, as comments that go above a listing.
import ./design { Design, Split }

// The first of the finalists is the single table that the others are measured against.
pub fn text(finalists: [Design]) -> Text {
  var out =
    "# The smallest design for each number of tables that saves memory. The last is chosen.\n"
  out.add(line("tables", "bits", "saving", "split of the input, from its top bit"))
  for design in finalists {
    saving = F64(finalists[0].size()) / F64(design.size())
    out.add(
      line(
        "{design.corrections.size + 1}",
        "{design.size()}",
        "{saving.to_fixed(1)}x",
        describe(design.split),
      )
    )
  }

  out
}

fn line(tables: Str, size: Str, saving: Str, split: Str) -> Text {
  "# {tables.pad_start(6)} {size.pad_start(9)} {saving.pad_start(7)}  {split}\n"
}

fn describe(split: Split) -> Text {
  var out = "{split.coarse_bits} coarse"
  for group in split.groups {
    out.add(" + {group.bits} in {(1 << group.row_bits).with_noun("row")}")
  }

  if split.ignored_bits() > 0 { out.add(" + {split.ignored_bits()} ignored") }
  out
}
