// The handshake between a writer and a collector.
//
// Each lane has its own lock. A writer holds it while it counts a delay, and a collector holds it
// while it swaps the writer's tally for an empty one. So a delay is counted wholly before a swap or
// wholly after it, and nobody writes to a tally once the collector has it.
//
// A panic in these methods would end the process, so they return false for a place that isn't here.

import tasks
import ./buckets { Delay }
import ./stalls { Spacing }
import ./tally { Tally }

// The runtime gives at most 128 providers in a list a lock each. Further writers share the lanes,
// though each still has its own tally.
pub const lane_count = 128

// Identifies a recorder. Unlike a counter, it isn't repeated under another `with`.
pub type RecorderKey = tasks.Notify

// Where a writer's tally is kept.
pub data Place { recorder: RecorderKey, lane: Int, seat: Size }

// The first argument of each method picks the lane, when it's called through the port.
pub type Lane { seats: List<Seat> = [] }

type Seat { recorder: RecorderKey, tally: Tally }

pub fn all_lanes() -> List<Lane> {
  claim result.size == lane_count

  List.filled(lane_count, Lane {})
}

// The caller makes the tally, so that the lock isn't held while that's allocated.
pub fn Lane.add_seat(edit self, lane: Int, recorder: RecorderKey, take tally: Tally) -> Place {
  claim @tally_at(result) is some(added) and identical(added, old tally)
  claim result.seat == old @seats.size and @keeps_other_seats(old self, result)

  @seats.push(Seat { recorder, tally })
  Place { recorder, lane, seat: @seats.size - 1 }
}

pub fn Lane.record(edit self, _lane: Int, place: Place, delay: Delay, spacing: Spacing?) -> Bool {
  claim never allocates
  claim result == ((old self).tally_at(place) is not none)
  claim if (old self).tally_at(place) is some(before) {
    @tally_at(place) is some(after) and after.has_recorded(before, delay, spacing)
  }

  claim @keeps_other_seats(old self, place)

  edit tally = @tally_at(place) else return false
  tally.record(delay, spacing)
  true
}

pub fn Lane.record_all(
  edit self,
  _lane: Int,
  place: Place,
  delays: [Delay],
  spacing: Spacing?,
) -> Bool {
  claim never allocates
  claim @keeps_other_seats(old self, place)

  edit tally = @tally_at(place) else return false
  for delay in delays { tally.record(delay, spacing) }
  true
}

pub fn Lane.swap_tally(edit self, _lane: Int, place: Place, edit spare: Tally) -> Bool {
  claim never allocates
  claim result == ((old self).tally_at(place) is not none)
  claim if (old self).tally_at(place) is some(before) {
    identical(spare, before) and @tally_at(place) is some(after) and identical(after, old spare)
  }

  claim @keeps_other_seats(old self, place)

  edit tally = @tally_at(place) else return false
  swap(edit tally, edit spare)
  true
}

pub fn Lane.tally_at(self, place: Place) -> edit Tally? {
  edit seat = try @seats.get(place.seat)
  if seat.recorder == place.recorder { seat.tally } else { none }
}

spec fn Lane.keeps_other_seats(self, before: Lane, changed: Place) -> Bool {
  @seats.size >= before.seats.size
    and every at, seat in before.seats { at == changed.seat or identical(@seats[at], seat) }
}
