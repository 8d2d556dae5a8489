// Loads the two things that only earlier builds' snapshots have: a point that's saved with its
// reason, and a mine that's saved as one value.
import bytes { Bytes }
import ./ledger { Entry, EntryId }
import ./loading { Loading }
import ./mine { Mine }
import ./points { Points }
import ./refusal { Refusal }
import ./snapshot { PointState }
import ./stope { Blast }
import ./values { BucketKilograms, Name }

// Gives a closed point one closure, so they're numbered in the order that the points are added.
pub fn add_point(edit points: Points, point: Name, state: PointState) fails Refusal {
  points.add(point)
  if state is :closed(reason) { _ = points.close_without_limit(point, none, reason) }
}

// The first builds saved the mine as one value.
data WholeMine { models: Map<Name, BucketKilograms> = Map(), stopes: Map<Name, WholeStope> = Map() }
WholeMine is Bytes

data WholeStope {
  blast: Blast,
  points: Map<Name, PointState> = Map(),
  entries: Map<EntryId, Entry> = Map(),
  drawn: Size = 0,
}

WholeStope is Bytes

// Returns none if it can't be read, or if a stope's total can't be trusted.
pub fn load_whole(saved: [u8]) -> Mine? {
  WholeMine { models, stopes } = try bytes.try_decode<WholeMine>(saved)
  var mine = Mine.new()
  for name, bucket in models { mine.restore_model(name, bucket) }
  for name, whole in stopes {
    var loading = Loading.new()
    for point, state in whole.points {
      add_point(edit loading.points, point, state) catch _ { return none }
    }

    for id, entry in whole.entries {
      if not loading.add_entry(id, entry) { return none }
    }

    mine.restore_stope(name, try loading.finish(whole.blast, whole.drawn))
  }

  mine
}
