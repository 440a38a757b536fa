// Keeps track of each recorder's places, and of which ones have a writer. It has a lock of its own,
// so joining, leaving and listing places don't hold up a thread that's recording.
//
// A place is never removed. When its writer leaves, the counts stay there for the next collection,
// and a later writer may add to them. So leaving needs no handshake, and can't lose anything.

import ./lanes { Place, RecorderKey, overflow_lane }

pub type Registry {
  recorders: Set<RecorderKey> = Set(),
  listings: List<Listing> = [],
  lane_to_use: Int = 0,
} where 0 <= lane_to_use < overflow_lane
  claim every method {
    every place: Place { @has_place(place) or not (old self).has_place(place) }
  }

  // Only a writer that leaves can make a place vacant.
  claim every method except [vacate] {
    every place: Place { @vacancies(place) <= (old self).vacancies(place) }
  }

type Listing { place: Place, is_vacant: Bool }

pub fn Registry.new() -> Registry { Registry {} }

pub fn Registry.add_recorder(edit self, recorder: RecorderKey) { @recorders.add(recorder) }

pub fn Registry.has_recorder(self, recorder: RecorderKey) -> Bool { @recorders.has(recorder) }

// Returns each of the writers' lanes in turn, so that none is shared until all are in use.
pub fn Registry.next_lane(edit self) -> Int {
  claim result == old @lane_to_use and @lane_to_use == (result + 1) % overflow_lane

  lane = @lane_to_use
  @lane_to_use = (lane + 1) % overflow_lane
  lane
}

// Adds a new place, which its first writer is about to use.
pub fn Registry.enroll(edit self, place: Place) {
  claim @has_place(place)

  @listings.push(Listing { place, is_vacant: false })
}

pub fn Registry.take_vacant(edit self, recorder: RecorderKey) -> Place? {
  claim (result is none) == every listing in old @listings {
    not listing.is_vacant or listing.place.recorder != recorder
  }

  // The vacancy is used up, so the next writer to join isn't given it too.
  claim if result is some(place) {
    place.recorder == recorder
      and @has_place(place)
      and @vacancies(place) == (old self).vacancies(place) - 1
  }

  edit listing =
    try @listings.first_where(listing => listing.is_vacant and listing.place.recorder == recorder)
  listing.is_vacant = false
  listing.place
}

pub fn Registry.vacate(edit self, place: Place) {
  claim if @has_place(place) { @vacancies(place) >= 1 }
  claim every other: Place {
    other == place or @vacancies(other) == (old self).vacancies(other)
  }

  edit listing = @listings.first_where(listing => listing.place == place) else return
  listing.is_vacant = true
}

// This includes the vacant places, since they may hold counts.
pub fn Registry.places(self, recorder: RecorderKey) -> List<Place> {
  claim every place: Place {
    result.has(place) == (@has_place(place) and place.recorder == recorder)
  }

  // This counts against the collector's memory limit, so it has room for just the recorder's own.
  var places = List<Place>()
  places.reserve_exact(@listings.count(listing => listing.place.recorder == recorder))
  for listing in @listings {
    if listing.place.recorder == recorder { places.push(listing.place) }
  }

  places
}

spec fn Registry.has_place(self, place: Place) -> Bool {
  any listing in @listings { listing.place == place }
}

// How many more writers could be given this place.
spec fn Registry.vacancies(self, place: Place) -> Int {
  @listings.count(listing => listing.place == place and listing.is_vacant)
}
