// Says what there's still room for under the memory limit. The engine refuses most changes once the
// data fills 70% of it. The runtime begins to end connections once the data fills about 84%, or
// once all that's in use, with the code and the connections, fills about 90%.
import runtime
import ./mine { Command }

// Whether people could sign in and ask, with this much of the memory in use.
pub fn has_room_to_answer() -> Bool { runtime.reserve(1) is not none }

// Whether they still could after this command.
pub fn has_room_for(command: Command) -> Bool {
  limit = runtime.read(:memory_limit) else return true
  room = if command is :close(_, _, _) {
    // Closures may take the data to about 82%, which is further than any other change can.
    runtime.reserve(Size(limit / 40))
  } else {
    // The engine only counts the data. This leaves room for a table to grow, and then for closures,
    // even where the code and the connections take a large share of the limit.
    runtime.reserve(Size(limit / 8), is_lasting: false)
  }

  room is not none
}
