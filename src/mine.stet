// All that the server keeps, and the commands that change it. A restart runs the logged commands
// again, so nothing here uses a port. Nothing is rolled back, so every check comes before any edit.
must not panic

import bytes { Bytes }
import ./refusal { Refusal }
import ./stope { Blast, Stope, Totals }
import ./values { Name }

pub type Command = add_stope(stope: Name, blast: Blast)
pub Command is Bytes

pub type Query = left(stope: Name)

pub type Answer = totals(Totals)

pub type Mine { stopes: Map<Name, Stope> = Map() }
pub Mine is Bytes

pub fn Mine.new() -> Mine { Mine {} }

pub fn Mine.execute(edit self, command: Command) -> Answer fails Refusal {
  match command {
    :add_stope(name, blast) => :totals(@add_stope(name, blast))
  }
}

// Returns none if there's no such stope.
pub fn Mine.look_up(self, query: Query) -> Answer? {
  match query {
    :left(name) => :totals((try @stopes.get(name)).totals())
  }
}

fn Mine.add_stope(edit self, name: Name, blast: Blast) -> Totals fails Refusal {
  if @stopes.has(name) { fail Refusal.stope_exists }
  @stopes[name] = Stope.new(blast)
  @stopes[name].totals()
}
