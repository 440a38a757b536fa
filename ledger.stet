// Keeps each recorder's counts from when they leave a lane until their interval is confirmed.
//
// A collector can be stopped between any two of its calls, so it never has the only copy of a
// count. Each method here is one step that can't be stopped, and that does nothing if it's
// repeated. Recording never takes this lock, and nor do joining and leaving.

import ./compact { Compact }
import ./interval { Interval }
import ./lanes { Parked, Place, RecorderKey }
import ./tally { Tally }

pub data HoldId { recorder: RecorderKey, number: Int }

pub type Ledger {
  latest_filed: Map<Place, Int> = Map(),  // The number of each place's latest tally.
  pending: Map<RecorderKey, Pending> = Map(),
  pub readonly held: Map<HoldId, Frozen<Interval>> = Map(),
  ids_given: Int = 0,
}

// What the next interval of a recorder will have. Compact tallies are added up in `gathered` first.
type Pending { gathered: Box<Compact> = Box.of(Compact.new()), rest: Interval = Interval {} }

pub fn Ledger.new() -> Ledger { Ledger {} }

// Adds a tally's counts to the next interval, unless some collector already has.
pub fn Ledger.file(edit self, place: Place, parked: Parked<Tally>) {
  if parked.number <= @latest_from(place) { return }
  @latest_filed[place] = parked.number
  @pending_of(place.recorder).add(parked.tally.value)
}

pub fn Ledger.new_id(edit self, recorder: RecorderKey) -> HoldId {
  @ids_given += 1
  HoldId { recorder, number: @ids_given }
}

// Sets aside all that's pending. The holder shares it, and reads it with no lock held.
pub fn Ledger.hold(edit self, id: HoldId) -> Frozen<Interval> {
  if @held.get(id) is some(interval) { return interval }
  interval = Frozen.of(@pending_of(id.recorder).take_all())
  @held[id] = interval
  interval
}

pub fn Ledger.confirm(edit self, id: HoldId) { _ = @held.swap_remove(id) }

// This adds to what's pending at once, so intervals that are given back don't pile up.
pub fn Ledger.give_back(edit self, id: HoldId) {
  interval = @held.swap_remove(id) else return
  edit rest = @pending_of(id.recorder).rest
  rest.raw.add(interval.raw)
  rest.estimated.add(interval.estimated)
}

pub fn Ledger.latest_from(self, place: Place) -> Int { @latest_filed.get(place) else 0 }

inline fn Ledger.pending_of(edit self, recorder: RecorderKey) -> edit Pending {
  @pending.get_or_insert_by(recorder, () => Pending {})
}

fn Pending.add(edit self, tally: Tally) {
  :compact(compact) = tally else return tally.add_to(edit @rest)
  if not @gathered.has_room_for(compact.value) { @gathered.drain_into(edit @rest) }
  compact.merge_into(edit @gathered.value)
}

fn Pending.take_all(edit self) -> Interval {
  @gathered.drain_into(edit @rest)
  replace(edit @rest, Interval {})
}
