// The ports behind `Recording`, through which latency.stet's calls reach what threads share.

part of latency

pub Memory is Recording {
  with Membership = Members.new()
  with Books = Ledger.new()
  with Roster = Office {}
  with Lanes = lanes.all_lanes<Tally>()
}

// Callers can't use Lanes or Roster directly. They're declared here so that a `uses` list can name
// them.
locked port Lanes = Lane<Tally> {
  add_seat,
  find_overflow,
  add_overflow,
  count,
  record_all,
  swap_tally,
  release,
}

port Roster {
  add_recorder(recorder: RecorderKey)
  has_recorder(recorder: RecorderKey) -> Bool
  next_lane() -> Int
  enroll(place: Place)
  take_vacant(recorder: RecorderKey) -> Place?
  vacate(place: Place)
  places(recorder: RecorderKey) -> List<Place>

  file(place: Place, parked: Parked<Tally>)
  new_id(recorder: RecorderKey) -> HoldId
  hold(id: HoldId) -> Frozen<Interval>
  confirm(id: HoldId)
  give_back(id: HoldId)
  offer(recorder: RecorderKey)
  offered(recorder: RecorderKey) -> Offer?
  accept(recorder: RecorderKey, number: Int) -> Bool
}

// The ledger has a lock of its own, so that joining and leaving don't wait while it adds up counts.
// It's behind Roster because callers would have to add a new port to their `uses` lists.
type Office {}

Office is Roster {
  fn add_recorder(self, recorder: RecorderKey) { Membership.add_recorder(recorder) }
  fn has_recorder(self, recorder: RecorderKey) -> Bool { Membership.has_recorder(recorder) }
  fn next_lane(self) -> Int { Membership.next_lane() }
  fn enroll(self, place: Place) { Membership.enroll(place) }
  fn take_vacant(self, recorder: RecorderKey) -> Place? { Membership.take_vacant(recorder) }
  fn vacate(self, place: Place) { Membership.vacate(place) }
  fn places(self, recorder: RecorderKey) -> List<Place> { Membership.places(recorder) }

  fn file(self, place: Place, parked: Parked<Tally>) { Books.file(place, parked) }
  fn new_id(self, recorder: RecorderKey) -> HoldId { Books.new_id(recorder) }
  fn hold(self, id: HoldId) -> Frozen<Interval> { Books.hold(id) }
  fn confirm(self, id: HoldId) { Books.confirm(id) }
  fn give_back(self, id: HoldId) { Books.give_back(id) }
  fn offer(self, recorder: RecorderKey) { Books.offer(recorder) }
  fn offered(self, recorder: RecorderKey) -> Offer? { Books.offered(recorder) }
  fn accept(self, recorder: RecorderKey, number: Int) -> Bool { Books.accept(recorder, number) }
}

locked port Membership = Members {
  add_recorder,
  has_recorder,
  next_lane,
  enroll,
  take_vacant,
  vacate,
  places,
}

locked port Books = Ledger { file, new_id, hold, confirm, give_back, offer, offered, accept }

// Only a writer's calls can read a tally under its lane's lock. Anything else may just move one.
claim never uses Lanes except [
  Recorder.join,
  Writer.record,
  Writer.record_all,
  Lanes.find_overflow,
  Lanes.swap_tally,
  Lanes.release,
]
