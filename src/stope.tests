import bytes

expect Blast { kilograms: 100_000, swell: 350 }.allowance() == 135_000
expect Blast { kilograms: 100_000, swell: 0 }.allowance() == 100_000
expect Blast { kilograms: 999, swell: 1 }.allowance() == 999
expect Blast { kilograms: 1_000, swell: 1 }.allowance() == 1_001
expect Blast { kilograms: 0, swell: 350 }.allowance() == 0
expect Blast { kilograms: 1_000_000_000_000, swell: 1_000_000 }.allowance() == 1_001_000_000_000_000

// It's saved as a Stope is, but has none of its rules.
data Forged {
  blast: Blast,
  points: Map<Name, PointState>,
  entries: Map<EntryId, Entry>,
  drawn: Size,
}

Forged is Bytes

// Whether a stope that allows 100 kg is loaded, if it was saved with one entry and this total.
fn loads(entry: Adjustment, drawn: Size) -> Bool {
  source: Source = :correction(Correction { kilograms: entry, reason: "survey" })
  var forged = Forged {
    blast: Blast { kilograms: 100, swell: 0 },
    points: Map(),
    entries: Map(),
    drawn,
  }

  forged.entries[EntryId { by: "bo", ticket: "c1" }] = Entry {
    at: Moment.epoch(),
    kilograms: entry,
    source,
  }

  bytes.try_decode<Stope>(bytes.encode(forged)) is not none
}

test "a saved stope isn't loaded if it's over-drawn, or if its total isn't the sum of its entries" {
  expect loads(100, 100)
  expect not loads(101, 101)
  expect not loads(100, 99)
}
