// Saves the mine as small rows, so that it can be saved however much of the memory it fills.
import bytes { Bytes }
import server/state_machine
import ./ledger { Entry, EntryId }
import ./loading { Loading }
import ./mine { ChangeId, Mine }
import ./old_snapshots
import ./plans { Plan, PlanId }
import ./points { Closure }
import ./stope { Blast }
import ./values { BucketKilograms, Name, Reason }

// A stope's row comes after those of its points, closures, plans and entries.
pub type Row =
  | model(name: Name, bucket: BucketKilograms)
  | model_change(id: ChangeId, bucket: BucketKilograms)
  | revision(id: ChangeId, blast: Blast)
  | point(name: Name, state: PointState)
  | closure(Closure)
  | last_closure(number: Size)
  | plan(id: PlanId, plan: Plan)
  | entry(id: EntryId, entry: Entry)
  | stope(name: Name, blast: Blast, drawn: Size)

pub Row is Bytes

// Every point is saved as `open`, since its closures have rows of their own. Before closures were
// numbered, a point had one reason at most, which was saved here.
pub type PointState = open | closed(Reason)

// What the engine holds. `loading` is empty, except while a snapshot is being read.
pub type State { pub mine: Mine = Mine.new(), loading: Loading = Loading.new() }

pub fn State.new() -> State { State {} }

pub State is state_machine.InRows {
  fn each_row(self, save: fn(take Row)) {
    for name, bucket in @mine.models { save(:model(name, bucket)) }
    for id, bucket in @mine.model_changes { save(:model_change(id, bucket)) }
    for id, blast in @mine.revisions { save(:revision(id, blast)) }
    for name, stope in @mine.stopes {
      for point, _ in stope.points.all { save(:point(point, :open)) }
      for closure in stope.points.closures { save(:closure(closure)) }
      save(:last_closure(stope.points.last_number))
      for id, plan in stope.plans.all { save(:plan(id, plan)) }
      for id, entry in stope.ledger.entries { save(:entry(id, entry)) }
      save(:stope(name, stope.blast, stope.ledger.drawn))
    }
  }

  // A panic here stops the server from starting on totals that can't be trusted.
  fn restore(edit self, row: Row) {
    match row {
      :model(name, bucket) => @mine.restore_model(name, bucket)
      :model_change(id, bucket) => @mine.restore_model_change(id, bucket)
      :revision(id, blast) => @mine.restore_revision(id, blast)
      :point(name, state) => {
        match state {
          :open => @loading.points.add(name)
          :closed(_) => old_snapshots.add_point(edit @loading.points, name, state)
        } catch _ {
          panic("a saved point is repeated")
        }
      }
      :closure(closure) => {
        if not @loading.points.restore_closure(closure) {
          panic("a saved closure is out of order, or has no point")
        }
      }
      :last_closure(number) => {
        if not @loading.points.restore_last_number(number) {
          panic("a saved stope would use a closure's number again")
        }
      }
      :plan(id, plan) => {
        if not @loading.add_plan(id, plan) { panic("a saved plan is repeated, or has no point") }
      }
      :entry(id, entry) => {
        if not @loading.add_entry(id, entry) {
          panic(
            "a saved entry is repeated, is out of range, or has no point or no report to strike"
          )
        }
      }
      :stope(name, blast, drawn) => {
        stope = replace(edit @loading, Loading.new()).finish(blast, drawn)
          else panic("a saved stope is over-drawn, or its figures don't agree with its entries")
        @mine.restore_stope(name, stope)
      }
    }
  }

  // Earlier builds saved the mine as one value.
  fn restore_whole(edit self, saved: [u8]) -> Bool {
    @mine = old_snapshots.load_whole(saved) else return false
    true
  }
}

// Only tests call this. It's here for its claim about `each_row`, which can't name its calls of
// `save`.
pub fn State.rows(self) -> List<Row> {
  // Every figure is saved exactly as the mine has it.
  claim every row in result { is_true_of(@mine, row) }

  var rows = List<Row>()
  @each_row(row => {
    invariant every saved in rows { is_true_of(@mine, saved) }

    rows.push(row)
  })

  rows
}

spec fn is_true_of(mine: Mine, row: Row) -> Bool {
  match row {
    :model(name, bucket) => mine.models.get(name) == bucket
    :model_change(id, bucket) => mine.model_changes.get(id) == bucket
    :revision(id, blast) => mine.revisions.get(id) == blast
    :point(name, state) => state is :open and any _, stope in mine.stopes { stope.points.has(name) }
    :closure(closure) => any _, stope in mine.stopes { stope.points.closures.has(closure) }
    :last_closure(number) => any _, stope in mine.stopes { stope.points.last_number == number }
    :plan(id, plan) => any _, stope in mine.stopes { stope.plans.all.get(id) == plan }
    :entry(id, entry) => any _, stope in mine.stopes { stope.ledger.entries.get(id) == entry }
    :stope(name, blast, drawn) => {
      mine.stopes.get(name) is some(stope) and stope.blast == blast and stope.ledger.drawn == drawn
    }
  }
}
