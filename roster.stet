// Keeps track of each recorder's places, and of which ones have a writer. It has a lock of its own,
// so joining, leaving and listing places don't hold up a thread that's recording.
//
// A place is never removed. When its writer leaves, the counts stay there for the next collection,
// and a later writer may add to them. So leaving needs no handshake, and can't lose anything.

import ./lanes { Place, RecorderKey, overflow_lane }

pub type Members {
  recorders: Set<RecorderKey> = Set(),
  entries: List<Entry> = [],
  lane_to_use: Int = 0,
} where 0 <= lane_to_use < overflow_lane

type Entry { place: Place, is_vacant: Bool }

pub fn Members.new() -> Members { Members {} }

pub fn Members.add_recorder(edit self, recorder: RecorderKey) { @recorders.add(recorder) }

pub fn Members.has_recorder(self, recorder: RecorderKey) -> Bool { @recorders.has(recorder) }

// Returns each of the writers' lanes in turn, so that none is shared until all are in use.
pub fn Members.next_lane(edit self) -> Int {
  lane = @lane_to_use
  @lane_to_use = (lane + 1) % overflow_lane
  lane
}

// Adds a new place, which its first writer is about to use.
pub fn Members.enroll(edit self, place: Place) { @entries.push(Entry { place, is_vacant: false }) }

pub fn Members.take_vacant(edit self, recorder: RecorderKey) -> Place? {
  edit entry =
    try @entries.first_where(entry => entry.is_vacant and entry.place.recorder == recorder)
  entry.is_vacant = false
  entry.place
}

pub fn Members.vacate(edit self, place: Place) {
  edit entry = @entries.first_where(entry => entry.place == place) else return
  entry.is_vacant = true
}

// This includes the vacant places, since they may hold counts.
pub fn Members.places(self, recorder: RecorderKey) -> List<Place> {
  @entries.map(entry => entry.place).filter(place => place.recorder == recorder)
}
