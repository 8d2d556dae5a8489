// What's refused as memory fills (rule 13). A scene has no memory limit, so only the scripts in
// test/ can try this. Each step comes when either figure reaches its share of the limit:
//
//     The data   With code and connections
//     70%        78%    Every change but CLOSE is refused.
//     82%        88%    CLOSE is refused too.
//     84%        90%    The runtime begins to end connections, so the server won't start.
//
// The server library sets the 70%, and the runtime sets the last row. The others are that row less
// one of the margins below.
import runtime
import server/config
import ./journal { Stamped }
import ./mine { Command }

// A CLOSE has to leave a 40th of the limit, for people to sign in and ask.
const closure_margin_divisor = 40

// Any other change has to leave an 8th, for a table to grow and then for closures.
const change_margin_divisor = 8

const start_margin_bytes = 1  // A start only needs there to be any room at all.
const growth_step = 1_024     // items

// A point has to be closable in an emergency, so CLOSE is the last change to be refused.
fn is_urgent(command: Command) -> Bool { command is :close(_, _, _) }

// Whether the server library should refuse this once the data fills 70% of the limit.
pub fn can_wait(stamped: Stamped) -> Bool {
  if stamped.command is :command(command) {
    not is_urgent(command)
  } else {
    stamped.command is not :shrink
  }
}

// Whether this command would leave its margin.
pub fn has_room_for(command: Command) -> Bool {
  limit = runtime.read(:memory_limit) else return true
  room = if is_urgent(command) {
    runtime.reserve(Size(limit / closure_margin_divisor))
  } else {
    // The library already limits the data, so this only goes by the second figure.
    runtime.reserve(Size(limit / change_margin_divisor), is_lasting: false)
  }

  room is not none
}

// Loading can leave the mine's tables with more spare room than they had when they were saved. A
// start frees that once the data fills 70%, or a full mine might not fit the limit that it was
// saved under.
pub fn should_shrink() -> Bool { not config.has_memory_for_growth() }

// Fails if people couldn't sign in and ask, with this much of the memory in use.
pub fn check_room_to_start() {
  if runtime.reserve(start_margin_bytes) is none {
    fail config.invalid("STET_MEMORY", "the data leaves too little room, so raise STET_MEMORY")
  }
}

// Call this before adding a closure. Left to itself, a long list of them would grow by more than a
// CLOSE's margin.
pub fn grow_by_steps<T>(edit list: List<T>) {
  if list.size >= growth_step { list.reserve_exact(growth_step - list.size % growth_step) }
}
