// Keeps track of each recorder's places, and of which ones have a writer. It has a lock of its own,
// so joining, leaving and listing places don't hold up a thread that's recording.
//
// A place is never removed. When its writer leaves, the counts stay there for the next collection,
// and a later writer may add to them. So leaving needs no handshake, and can't lose anything.

import ./lanes { Place, RecorderKey, overflow_lane }

pub type Members {
  recorders: Set<RecorderKey> = Set(),
  entries: List<Entry> = [],
  lane_to_use: Int = 0,
} where 0 <= lane_to_use < overflow_lane
  claim every method {
    every place: Place { @has_place(place) or not (old self).has_place(place) }
  }

  // Only a writer that leaves can make a place vacant.
  claim every method except [vacate] {
    every place: Place { @vacancies(place) <= (old self).vacancies(place) }
  }

type Entry { place: Place, is_vacant: Bool }

pub fn Members.new() -> Members { Members {} }

pub fn Members.add_recorder(edit self, recorder: RecorderKey) { @recorders.add(recorder) }

pub fn Members.has_recorder(self, recorder: RecorderKey) -> Bool { @recorders.has(recorder) }

// Returns each of the writers' lanes in turn, so that none is shared until all are in use.
pub fn Members.next_lane(edit self) -> Int {
  claim result == old @lane_to_use and @lane_to_use == (result + 1) % overflow_lane

  lane = @lane_to_use
  @lane_to_use = (lane + 1) % overflow_lane
  lane
}

// Adds a new place, which its first writer is about to use.
pub fn Members.enroll(edit self, place: Place) {
  claim @has_place(place)

  @entries.push(Entry { place, is_vacant: false })
}

pub fn Members.take_vacant(edit self, recorder: RecorderKey) -> Place? {
  claim (result is none)
    == every entry in old @entries { not entry.is_vacant or entry.place.recorder != recorder }

  // The vacancy is used up, so the next writer to join isn't given it too.
  claim if result is some(place) {
    place.recorder == recorder
      and @has_place(place)
      and @vacancies(place) == (old self).vacancies(place) - 1
  }

  edit entry =
    try @entries.first_where(entry => entry.is_vacant and entry.place.recorder == recorder)
  entry.is_vacant = false
  entry.place
}

pub fn Members.vacate(edit self, place: Place) {
  claim if @has_place(place) { @vacancies(place) >= 1 }
  claim every other: Place {
    other == place or @vacancies(other) == (old self).vacancies(other)
  }

  edit entry = @entries.first_where(entry => entry.place == place) else return
  entry.is_vacant = true
}

// This includes the vacant places, since they may hold counts.
pub fn Members.places(self, recorder: RecorderKey) -> List<Place> {
  claim every place: Place {
    result.has(place) == (@has_place(place) and place.recorder == recorder)
  }

  // This counts against the collector's memory limit, so it has room for just the recorder's own.
  var places = List<Place>()
  places.reserve_exact(@entries.count(entry => entry.place.recorder == recorder))
  for entry in @entries {
    if entry.place.recorder == recorder { places.push(entry.place) }
  }

  places
}

spec fn Members.has_place(self, place: Place) -> Bool {
  any entry in @entries { entry.place == place }
}

// How many more writers could be given this place.
spec fn Members.vacancies(self, place: Place) -> Int {
  @entries.count(entry => entry.place == place and entry.is_vacant)
}
