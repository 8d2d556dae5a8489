// Saves and loads a mine as the engine does, for the tests of several modules.
import bytes
import ./mine { Mine }
import ./snapshot { Row, State }

pub fn load(rows: [Row]) -> Mine {
  var state = State.new()
  for row in rows {
    state.restore(bytes.try_decode<Row>(bytes.encode(row)) else panic("a row can't be read"))
  }

  state.mine
}

// Returns what a snapshot brings back, which has to be the mine that was saved.
pub fn reloaded(mine: Mine) -> Mine {
  var state = State.new()
  state.mine = mine
  loaded = load(state.rows())

  // `==` ignores the order of a Map.
  expect loaded == mine
  expect loaded.models.keys() == mine.models.keys() and loaded.stopes.keys() == mine.stopes.keys()
  for name, stope in mine.stopes {
    expect loaded.stopes[name].points.all.keys() == stope.points.all.keys()
    expect loaded.stopes[name].plans.all.keys() == stope.plans.all.keys()
    expect loaded.stopes[name].ledger.entries.keys() == stope.ledger.entries.keys()
  }

  loaded
}
