import ./wording

test "each print run has the copies that it's saved under" {
  for run in PrintRun.all { expect run.name == "of_{run.copies}" }
}

test "the card sheets have their trade sizes" {
  expect CardSheet.all.map(sheet => "{sheet.label}: {wording.size(sheet.outline)}") == [
    "SRA3 digital: 450 × 320 mm",
    "Card press: 650 × 590 mm",
    "B2 offset: 707 × 500 mm",
    "B1 offset: 1000 × 707 mm",
  ]
}
