import ./ledger { Correction, Source }
import ./values { Adjustment }

// Whether a stope that allows 100 kg is loaded, if it was saved with one entry and this total.
fn loads(kilograms: Adjustment, drawn: Size) -> Bool {
  source: Source = :correction(Correction { kilograms, reason: "survey" })
  entry = Entry { at: Moment.epoch(), kilograms, source }
  north = WholeStope {
    blast: Blast { kilograms: 100, swell: 0 },
    entries: Map.of_pairs([(EntryId { by: "bo", ticket: "c1" }, entry)]),
    drawn,
  }

  var whole = WholeMine {}
  whole.stopes["north"] = north
  load_whole(bytes.encode(whole)) is not none
}

test "a saved stope isn't loaded if it's over-drawn, or if its total isn't the sum of its entries" {
  expect loads(100, 100)
  expect not loads(101, 101)
  expect not loads(100, 99)
}
