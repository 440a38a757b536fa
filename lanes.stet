// The handshake between a writer and a collector.
//
// - A tally (tally.stet) is the live histogram that a writer counts its delays in.
// - A seat has one tally at a time. It belongs to one recorder for good, and outlasts its writers.
// - A lane is a list of seats with one lock. Writers only share a lane once all lanes are in use.
// - A place is a seat's address: its recorder, its lane, and its position in that lane. Writers,
//   the registry and the ledger only keep places, since a seat can't be reached without the lock.
//
// A writer holds its lane's lock while it counts a delay, and a collector holds it while it swaps
// the writer's tally for an empty one. So a delay is counted wholly before a swap or wholly after
// it, and nobody writes to a tally once it has been swapped out.
//
// The collector may be stopped at any moment, so the lane doesn't give that tally away. It's parked
// in the seat, and shared with whoever collects, until its counts are in the ledger.
//
// A writer starts with a compact tally, and can't allocate a larger one. So what that refuses goes
// to the recorder's overflow, which is a full tally that its writers share. The next collection
// then gives the writer a full tally of its own.
//
// A writer may be waiting for the lock, so a collector mustn't go through any counts while it has
// it. That's why a lane doesn't know its tallies' type. The methods that a collector calls ask
// nothing of T, so they can move a tally, but can't read, compare or copy one.
//
// A panic in these methods would end the process, so they do nothing for a place that isn't here.
// All that their claims allow is for a count to overflow, after 2^64 delays or 2^63 swaps.

import tasks
import ./buckets { Delay }
import ./full
import ./stalls { Spacing }

// The runtime only promises a lock each to 128 providers in a list, but we measured it to have 256.
// Further writers share the lanes, though each still has its own tally.
pub const lane_count = 256

// No writer is given this lane, so one that has room never waits for one that hasn't.
pub const overflow_lane = lane_count - 1

// Identifies a recorder. Unlike a counter, it isn't repeated under another `with`.
pub type RecorderKey = tasks.Notify

pub data Place { recorder: RecorderKey, lane: Int, seat: Size }

// What a writer's methods ask of a tally. Each returns false if it has no room for the delays.
pub trait Counter {
  count(edit self, delay: Delay) -> Bool
    claim @has_answered(old self, result, [delay], none)

  record_all(edit self, delays: [Delay], spacing: Spacing?) -> Bool
    claim @has_answered(old self, result, delays, spacing)

  spec has_answered(
    self,
    before: Self,
    is_accepted: Bool,
    delays: [Delay],
    spacing: Spacing?,
  ) -> Bool
}

// The first argument of each method picks the lane, when it's called through the port.
pub type Lane<T: Owned> { seats: List<Seat<T>> = [] }
  // So a place stays valid, and writers and collectors always find the same overflow.
  claim every method except [seat_at] {
    @seats.size >= old @seats.size and every at, seat in old @seats {
      @seats[at].recorder == seat.recorder and (@seats[at].needs_full or not seat.needs_full)
    }
  }

  claim every method except [seat_at, count, record_all, swap_tally, release] {
    every at, seat in old @seats { identical(@seats[at], seat) }
  }

// The flags are all that a swap knows of the tally.
//
// test/locked_reading.sh and test/locked_allocation.sh find the lines of `is_used` and `swaps` by
// their text, so change those scripts along with them.
pub data Seat<T: Owned> {
  recorder: RecorderKey,
  tally: T,
  needs_full: Bool,       // From now on, it's only given full tallies.
  is_used: Bool = false,  // A writer has called since the last swap.
  swaps: Int = 0,
  parked: Frozen<T>? = none,  // What the last swap took out, until it's released.
}

// A tally that has been swapped out. Each place numbers its own from 1.
pub data Parked<T: Owned> { number: Int, tally: Frozen<T> }

// Only `swapped` changes anything. `left` is a tally that another collector swapped out, and hasn't
// released. It may still be at work, or have been stopped.
pub type Swap<T: Owned> = swapped(Parked<T>) | left(Parked<T>) | idle | needs_full | missing

pub fn all_lanes<T: Owned>() -> List<Lane<T>> {
  claim result.size == lane_count

  List.filled_by(lane_count, _ => Lane<T> {})
}

// The caller makes the tally, so that the lock isn't held while that's allocated.
pub fn Lane.add_seat(edit self, lane: Int, recorder: RecorderKey, take tally: T) -> Place {
  claim @look_at(result) is some(added) and added.is_new(lane, old tally)
  claim result == Place { recorder, lane, seat: old @seats.size } and @seats.size == result.seat + 1

  @seats.push(Seat { recorder, tally, needs_full: lane == overflow_lane })
  Place { recorder, lane, seat: @seats.size - 1 }
}

pub fn Lane.find_overflow(self, lane: Int, recorder: RecorderKey) -> Place? {
  claim never frees
  claim never allocates
  claim (result is none) == every seat in @seats { seat.recorder != recorder }
  claim if result is some(place) {
    place.recorder == recorder
      and place.lane == lane
      and @look_at(place) is not none
      and every seat in @seats[..place.seat] { seat.recorder != recorder }
  }

  // test/locked_reading.sh finds this closure by its text.
  Place { recorder, lane, seat: try @seats.find_where(seat => seat.recorder == recorder) }
}

// A recorder's first writers may all bring an overflow at once, and only one is kept.
pub fn Lane.add_overflow(edit self, lane: Int, recorder: RecorderKey, take tally: T) -> Place {
  claim @find_overflow(lane, recorder) == result
  claim if (old self).find_overflow(lane, recorder) is none {
    @look_at(result) is some(added) and added.is_new(lane, old tally)
  } else {
    identical(self, old self)
  }

  @find_overflow(lane, recorder) else @add_seat(lane, recorder, tally)
}

// Counts a delay that hides no requests. Finding its bucket here is quicker than in the caller,
// since that work then overlaps with taking the lock.
pub fn Lane.count<T: Owned + Counter>(edit self, _lane: Int, place: Place, delay: Delay) -> Bool {
  claim never panics except [full.Full.count]
  claim never allocates
  claim if (old self).look_at(place) is some(before) {
    @look_at(place) is some(after) and after.has_answered(before, result, [delay], none)
  } else {
    not result and identical(self, old self)
  }

  claim @keeps_other_seats(old self, place)

  edit seat = @seat_at(place) else return false
  seat.mark_used()
  if seat.tally.count(delay) { return true }
  seat.needs_full = true
  false
}

pub fn Lane.record_all<T: Owned + Counter>(
  edit self,
  _lane: Int,
  place: Place,
  delays: [Delay],
  spacing: Spacing?,
) -> Bool {
  claim never panics except [full.Full.record_all, full.add_hidden]
  claim never allocates
  claim if (old self).look_at(place) is some(before) {
    @look_at(place) is some(after) and after.has_answered(before, result, delays, spacing)
  } else {
    not result and identical(self, old self)
  }

  claim @keeps_other_seats(old self, place)

  edit seat = @seat_at(place) else return false
  seat.mark_used()
  if seat.tally.record_all(delays, spacing) { return true }
  seat.needs_full = true
  false
}

// Most calls only read the flag, since another lane's seat may share its cache line.
inline fn Seat.mark_used(edit self) {
  if not @is_used { @is_used = true }
}

spec fn Seat.has_answered<T: Owned + Counter>(
  self,
  before: Seat<T>,
  is_accepted: Bool,
  delays: [Delay],
  spacing: Spacing?,
) -> Bool {
  @tally.has_answered(before.tally, is_accepted, delays, spacing)
    and @is_used
    and @needs_full == (before.needs_full or not is_accepted)
    and @swaps == before.swaps
    and identical(@parked, before.parked)
}

// `is_full` says which kind of tally the spare is. It's returned if it isn't needed.
//
// This allocates one cell for the parked tally, and frees nothing. A claim can't make that
// exception, so test/locked_allocation.sh checks it.
//
// That script and test/locked_reading.sh edit a copy of this function. They find its name and the
// lines that are marked below by their text, so change the scripts along with those.
pub fn Lane.swap_tally(
  edit self,
  _lane: Int,
  place: Place,
  take spare: T,
  is_full: Bool,
) -> (Swap<T>, T?) {
  // test/locked_allocation.sh matches the next line.
  claim never panics except [next_number]
  claim (result.0 is :missing) == ((old self).look_at(place) is none)
  claim result.0 is :swapped(_)
    or identical(self, old self) and result.1 is some(unused) and identical(unused, spare)

  claim if (old self).look_at(place) is some(before) {
    match result.0 {
      :swapped(parked) => before.parked is none
        and (is_full or not before.needs_full)
        and identical(parked.tally.value, before.tally)
        and parked.number == before.swaps + 1
        and @look_at(place) is some(after)
        and after.has_parked(parked)
        and identical(after.tally, spare)
        and after.needs_full == is_full
        and not after.is_used
      :left(parked) => before.has_parked(parked)
      :idle => before.parked is none and not before.is_used
      :needs_full | :missing => before.needs_full and not is_full
    }
  }

  claim @keeps_other_seats(old self, place)

  edit seat = @seat_at(place) else return (:missing, spare)
  if seat.parked is some(tally) { return (:left(Parked { number: seat.swaps, tally }), spare) }
  if not seat.is_used { return (:idle, spare) }  // test/locked_reading.sh matches this line.
  if seat.needs_full and not is_full { return (:needs_full, spare) }

  // test/locked_allocation.sh matches the next three lines.
  tally = Frozen.of(replace(edit seat.tally, spare))
  seat.parked = tally
  seat.swaps = next_number(seat.swaps)
  (seat.needs_full, seat.is_used) = (is_full, false)
  (:swapped(Parked { number: seat.swaps, tally }), none)
}

fn next_number(swaps: Int) -> Int { swaps.checked_add(1) else panic("fewer than 2^63 swaps") }

// Gives up a parked tally once it has been filed. It's returned so as not to be freed under the
// lock.
pub fn Lane.release(edit self, _lane: Int, place: Place, number: Int) -> Frozen<T>? {
  claim never frees
  claim never panics
  claim never allocates
  claim if (old self).look_at(place) is some(before) and before.swaps == number {
    @look_at(place) is some(after) and identical(after, Seat { ..before, parked: none })
  } else {
    identical(self, old self)
  }

  claim @keeps_other_seats(old self, place)

  edit seat = try @seat_at(place)
  if seat.swaps == number { seat.parked.take() } else { none }
}

fn Lane.seat_at(self, place: Place) -> edit Seat<T>? {
  edit seat = try @seats.get(place.seat)
  if seat.recorder == place.recorder { seat } else { none }
}

pub fn Lane.look_at(self, place: Place) -> read Seat<T>? { @seat_at(place) }

spec fn Seat.is_new(self, lane: Int, tally: T) -> Bool {
  identical(@tally, tally)
    and @needs_full == (lane == overflow_lane)
    and not @is_used
    and @swaps == 0
    and @parked is none
}

pub spec fn Seat.has_parked(self, parked: Parked<T>) -> Bool {
  parked.number == @swaps and @parked is some(tally) and identical(tally, parked.tally)
}

spec fn Lane.keeps_other_seats(self, before: Lane<T>, changed: Place) -> Bool {
  @seats.size >= before.seats.size
    and every at, seat in before.seats { at == changed.seat or identical(@seats[at], seat) }
}
