// Says what there's still room for under the memory limit. The engine refuses most changes once the
// data fills 70% of it. Past about 84%, the runtime ends connections that use the engine.
import runtime

// Whether people could sign in and ask, with this much of the memory in use.
pub fn has_room_to_answer() -> Bool { runtime.reserve(1) is not none }
