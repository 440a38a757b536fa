// The ports behind `Recording`, through which latency.stet's calls reach what threads share. There
// are three such things, and each is locked apart from the others.
// - The lanes (lanes.stet) have the tallies that writers count in.
// - The registry (registry.stet) lists each recorder's places, and which of them are vacant.
// - The ledger (ledger.stet) has the counts that have been collected, until they're final.
//
// Callers can't use these ports, but their `uses` lists name `Lanes` and `Roster`. So those two
// have to keep their names, and have to be all that a public call uses.

part of latency

pub Memory is Recording {
  with LockedRegistry = Registry.new()
  with LockedLedger = Ledger.new()
  with Roster = RegistryAndLedger {}
  with Lanes = lanes.all_lanes<Tally>()
}

locked port Lanes = Lane<Tally> {
  add_seat,
  find_overflow,
  add_overflow,  // test/locked_reading.sh matches this line.
  count,
  record_all,
  swap_tally,
  release,
}

// Only a writer's calls can read a tally under its lane's lock. Anything else may just move one.
claim never uses Lanes except [
  Recorder.join,
  Writer.record,
  Writer.record_all,
  Lanes.find_overflow,
  Lanes.swap_tally,
  Lanes.release,
]

// The registry's calls, and then the ledger's. They share a port only for the sake of callers'
// `uses` lists.
port Roster {
  add_recorder(recorder: RecorderKey)
  has_recorder(recorder: RecorderKey) -> Bool
  next_lane() -> Int
  enroll(place: Place)
  take_vacant(recorder: RecorderKey) -> Place?
  vacate(place: Place)
  places(recorder: RecorderKey) -> List<Place>

  file(place: Place, parked: Parked<Tally>)
  new_id(recorder: RecorderKey) -> HoldId
  hold(id: HoldId) -> Frozen<Interval>
  confirm(id: HoldId)
  give_back(id: HoldId)
  offer(recorder: RecorderKey)
  offered(recorder: RecorderKey) -> Offer?
  accept(recorder: RecorderKey, number: Int) -> Bool
}

// Passes each call on to its own lock, so that joining and leaving don't wait while the ledger adds
// up counts.
type RegistryAndLedger {}

RegistryAndLedger is Roster {
  fn add_recorder(self, recorder: RecorderKey) { LockedRegistry.add_recorder(recorder) }
  fn has_recorder(self, recorder: RecorderKey) -> Bool { LockedRegistry.has_recorder(recorder) }
  fn next_lane(self) -> Int { LockedRegistry.next_lane() }
  fn enroll(self, place: Place) { LockedRegistry.enroll(place) }
  fn take_vacant(self, recorder: RecorderKey) -> Place? { LockedRegistry.take_vacant(recorder) }
  fn vacate(self, place: Place) { LockedRegistry.vacate(place) }
  fn places(self, recorder: RecorderKey) -> List<Place> { LockedRegistry.places(recorder) }

  fn file(self, place: Place, parked: Parked<Tally>) { LockedLedger.file(place, parked) }
  fn new_id(self, recorder: RecorderKey) -> HoldId { LockedLedger.new_id(recorder) }
  fn hold(self, id: HoldId) -> Frozen<Interval> { LockedLedger.hold(id) }
  fn confirm(self, id: HoldId) { LockedLedger.confirm(id) }
  fn give_back(self, id: HoldId) { LockedLedger.give_back(id) }
  fn offer(self, recorder: RecorderKey) { LockedLedger.offer(recorder) }
  fn offered(self, recorder: RecorderKey) -> Offer? { LockedLedger.offered(recorder) }
  fn accept(self, recorder: RecorderKey, number: Int) -> Bool {
    LockedLedger.accept(recorder, number)
  }
}

locked port LockedRegistry = Registry {
  add_recorder,
  has_recorder,
  next_lane,
  enroll,
  take_vacant,
  vacate,
  places,
}

locked port LockedLedger = Ledger { file, new_id, hold, confirm, give_back, offer, offered, accept }
