// Says what there's still room for under the memory limit. The engine refuses most changes once the
// data fills 70% of it. Past about 84%, the runtime ends connections that use the engine.
import runtime
import server/config

// Whether people could sign in and ask, with this much of the memory in use.
pub fn has_room_to_answer() -> Bool { runtime.reserve(1) is not none }

// Closures may fill about 82%, which is more than any other change can, even one that doubles a
// table. What's kept free lets people ask, and lets the same data start again.
pub fn has_room_to_close() -> Bool {
  if config.has_memory_for_growth() { return true }
  limit = runtime.read(:memory_limit) else return true
  runtime.reserve(Size(limit / 40)) is not none
}
