// The handshake between a writer and a collector.
//
// Each lane has its own lock. A writer holds it while it counts a delay, and a collector holds it
// while it swaps the writer's tally for an empty one. So a delay is counted wholly before a swap or
// wholly after it, and nobody writes to a tally once the collector has it.
//
// A writer starts with a compact tally, and can't allocate a larger one. So what that refuses goes
// to the recorder's overflow, which is a full tally that its writers share. The next collection
// then gives the writer a full tally of its own.
//
// A panic in these methods would end the process, so they do nothing for a place that isn't here.
// All that their claims allow is for a full tally's count to overflow, which takes 2^64 delays.

import tasks
import ./buckets { Delay }
import ./compact
import ./full
import ./stalls { Spacing }
import ./tally { Tally }

// The runtime only promises a lock each to 128 providers in a list, but we measured it to have 256.
// Further writers share the lanes, though each still has its own tally.
pub const lane_count = 256

// No writer is given this lane, so one that has room never waits for one that hasn't.
pub const overflow_lane = lane_count - 1

// Identifies a recorder. Unlike a counter, it isn't repeated under another `with`.
pub type RecorderKey = tasks.Notify

// Where a tally is kept.
pub data Place { recorder: RecorderKey, lane: Int, seat: Size }

// The first argument of each method picks the lane, when it's called through the port.
pub type Lane { seats: List<Seat> = [] }
  // So a place stays valid, and writers and collectors always find the same overflow.
  claim every method except [seat_at] {
    @seats.size >= old @seats.size and every at, seat in old @seats {
      @seats[at].recorder == seat.recorder
        and (seat.tally is :compact(_) or @seats[at].tally is :full(_))
    }
  }

  claim every method except [seat_at, count, record_all, swap_tally] {
    every at, seat in old @seats { identical(@seats[at], seat) }
  }

type Seat { recorder: RecorderKey, tally: Tally, needs_full: Bool = false }

// Only `swapped` changes anything. `idle` saves the collector from making a full spare for nothing.
pub type Swap = swapped | idle | needs_full | missing

pub fn all_lanes() -> List<Lane> {
  claim result.size == lane_count

  List.filled(lane_count, Lane {})
}

// The caller makes the tally, so that the lock isn't held while that's allocated.
pub fn Lane.add_seat(edit self, lane: Int, recorder: RecorderKey, take tally: Tally) -> Place {
  claim @tally_at(result) is some(added) and identical(added, old tally)
  claim result == Place { recorder, lane, seat: old @seats.size } and @seats.size == result.seat + 1

  @seats.push(Seat { recorder, tally })
  Place { recorder, lane, seat: @seats.size - 1 }
}

pub fn Lane.find_overflow(self, lane: Int, recorder: RecorderKey) -> Place? {
  claim (result is none) == every seat in @seats { seat.recorder != recorder }
  claim if result is some(place) {
    place.recorder == recorder
      and place.lane == lane
      and @tally_at(place) is not none
      and every seat in @seats[..place.seat] { seat.recorder != recorder }
  }

  Place { recorder, lane, seat: try @seats.find_where(seat => seat.recorder == recorder) }
}

// A recorder's first writers may all bring an overflow at once, and only one is kept.
pub fn Lane.add_overflow(edit self, lane: Int, recorder: RecorderKey, take tally: Tally) -> Place {
  claim @find_overflow(lane, recorder) == result
  claim if (old self).find_overflow(lane, recorder) is none {
    @tally_at(result) is some(added) and identical(added, old tally)
  } else {
    identical(self, old self)
  }

  @find_overflow(lane, recorder) else @add_seat(lane, recorder, tally)
}

// Counts a delay that hides no requests. Finding its bucket here is quicker than in the caller,
// since that work then overlaps with taking the lock.
pub fn Lane.count(edit self, _lane: Int, place: Place, delay: Delay) -> Bool {
  claim never panics except [full.Full.count]
  claim never allocates
  claim if (old self).tally_at(place) is some(before) {
    @tally_at(place) is some(after) and after.has_answered(before, result, [delay], none)
  } else {
    not result and identical(self, old self)
  }

  claim @keeps_other_seats(old self, place)

  edit seat = @seat_at(place) else return false
  if seat.tally.count(delay) { return true }
  seat.needs_full = true
  false
}

pub fn Lane.record_all(
  edit self,
  _lane: Int,
  place: Place,
  delays: [Delay],
  spacing: Spacing?,
) -> Bool {
  claim never panics except [full.Full.record_all, full.add_hidden]
  claim never allocates
  claim if (old self).tally_at(place) is some(before) {
    @tally_at(place) is some(after) and after.has_answered(before, result, delays, spacing)
  } else {
    not result and identical(self, old self)
  }

  claim @keeps_other_seats(old self, place)

  edit seat = @seat_at(place) else return false
  if seat.tally.record_all(delays, spacing) { return true }
  seat.needs_full = true
  false
}

pub fn Lane.swap_tally(edit self, _lane: Int, place: Place, edit spare: Tally) -> Swap {
  // A writer may be waiting for the lock, so the counts are read after this has returned.
  claim never uses compact.Compact.drain_into
  claim never uses compact.Compact.merge_into
  claim never uses full.Full.drain_into
  claim never frees
  claim never panics
  claim never allocates
  claim (result is :missing) == ((old self).tally_at(place) is none)
  claim old spare is :full(_) or spare is :compact(_)
  claim result is :swapped or identical(self, old self) and identical(spare, old spare)
  claim if (old self).tally_at(place) is some(before) {
    match result {
      :swapped =>
        identical(spare, before) and @tally_at(place) is some(after) and identical(after, old spare)
      :idle => before.is_empty()
      :needs_full | :missing => old spare is :compact(_)
    }
  }

  claim @keeps_other_seats(old self, place)

  edit seat = @seat_at(place) else return :missing
  if seat.tally is :full(full) and not full.has_samples() { return :idle }
  if spare is :compact(_) and (seat.needs_full or seat.tally is :full(_)) { return :needs_full }
  swap(edit seat.tally, edit spare)
  :swapped
}

fn Lane.seat_at(self, place: Place) -> edit Seat? {
  edit seat = try @seats.get(place.seat)
  if seat.recorder == place.recorder { seat } else { none }
}

pub fn Lane.tally_at(self, place: Place) -> read Tally? { @seat_at(place)?.tally }

spec fn Lane.keeps_other_seats(self, before: Lane, changed: Place) -> Bool {
  @seats.size >= before.seats.size
    and every at, seat in before.seats { at == changed.seat or identical(@seats[at], seat) }
}
