// Limits how many connections one person is signed in on, so that nobody can take them all.
must only panic explicitly

import tasks

const max_places = 100

// Each connection has one, which holds a place for whoever is signed in there. The place is freed
// when this is dropped, which happens however the connection's task ends.
pub unique type Place { key: tasks.Notify } cleanup Places.free(key)

pub fn Place.new() -> Place { Place { key: tasks.Notify.new() } }

// Returns false if this person has no place to spare.
pub fn Place.give_to(self, person: Text) -> Bool {
  claim Places.give(@key, person) returned result

  Places.give(@key, person)
}

pub shared port Places = Holders { give, free }

pub type Holders { people: Map<tasks.Notify, Text> = Map(), counts: Map<Text, Size> = Map() }
  claim every person: Text { (@counts.get(person) else 0) == @held_by(person) }

  // Nobody holds more than 100 places (rule 10).
  claim every person: Text { @held_by(person) <= 100 }

pub fn Holders.new() -> Holders { Holders {} }

spec fn Holders.held_by(self, person: Text) -> Int {
  @people.values().count(holder => holder == person)
}

// The connection's last holder, if it had one, gives up their place.
pub fn Holders.give(edit self, key: tasks.Notify, person: Text) -> Bool {
  // It's only refused if it would be their 101st.
  claim result == ((old @people).get(key) == person or (old self).held_by(person) < 100)
  claim if result { @people.get(key) == person } else { identical(self, old self) }
  claim every other: tasks.Notify {
    other == key or @people.get(other) == (old @people).get(other)
  }

  if @people.get(key) == person { return true }
  held = @counts.get(person) else 0
  if held >= max_places { return false }
  @free(key)
  @people[key] = person
  @counts[person] = held + 1
  true
}

// This is safe to repeat, as a cleanup has to be.
pub fn Holders.free(edit self, key: tasks.Notify) {
  claim not @people.has(key)
  claim every other: tasks.Notify {
    other == key or @people.get(other) == (old @people).get(other)
  }

  person = @people.swap_remove(key) else return
  @counts[person] -= 1
}
