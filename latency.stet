// Measures delays on many threads, and reports their percentiles without pausing those threads.
//
// This file has the public calls. ports.stet connects them to what the threads share, and swap.stet
// takes the counts from the writers. The top of lanes.stet says what a tally, a seat, a lane and a
// place are.

pub module

part ports, swap

import tasks
import ./archive
import ./buckets
import ./entry
import ./histogram
import ./interval
import ./lanes { Lane, Parked, Place, RecorderKey, Swap, overflow_lane }
import ./ledger { HoldId, Ledger, Offer }
import ./logs
import ./registry { Registry }
import ./row
import ./stalls
import ./tally { Tally }
import ./window

must only panic explicitly

pub type Delay = buckets.Delay
pub type Spacing = stalls.Spacing
pub type Bucket = buckets.Bucket
pub type Count = row.Count
pub type Percent = histogram.Percent
pub type Histogram = histogram.Histogram
pub type Interval = interval.Interval
pub type Window = window.Window
pub type Source = entry.Source
pub type Time = entry.Time
pub type Entry = entry.Entry
pub type LogContents = logs.LogContents
pub type Skipped = logs.Skipped
pub type Archive = archive.Archive
pub type Answer = archive.Answer
pub type Missing = archive.Missing
pub type CountedLater = archive.CountedLater
pub type Refusal = archive.Refusal
pub type StepSize = archive.StepSize

// Returns every whole entry in a log, in order, and each stretch of bytes that was skipped.
pub fn read_log(bytes: [u8]) -> LogContents uses nothing { logs.read(bytes) }

// The memory that threads share. Provide it once, around the call that starts them, as in
// `with latency.Recording = latency.Memory {} { … }`. It serves any number of recorders.
pub port Recording {}

pub data Memory {}

const wrong_memory =
  "a recorder is only used under the `with latency.Recording` that it was made in"

// One kind of delay, such as the time to acknowledge an order. Any thread can use it or a copy.
pub type Recorder { key: RecorderKey }

pub fn Recorder.new() -> Recorder uses tasks, Roster {
  key = tasks.Notify.new()
  Roster.add_recorder(key)
  Recorder { key }
}

// Returns a writer with a histogram of its own. This may allocate, so that recording needn't.
//
// A thread that sends requests at a steady pace, and waits for each, passes that pace as `spacing`.
// Its stalls then add estimates to the corrected view.
pub fn Recorder.join(self, spacing: Spacing? = none) -> Writer uses Roster, Lanes {
  claim result.spacing == spacing

  // The place was either vacant or has just been made, and both are places that collectors visit.
  claim Roster.take_vacant(@key) returned some(result.place)
    or (Lanes.add_seat(recorder: @key) returned result.place and Roster.enroll(result.place) called)
  claim Lanes.find_overflow(overflow_lane, @key) returned some(result.overflow)
    or Lanes.add_overflow(overflow_lane, @key) returned result.overflow

  // A new tally brings no counts with it, and the overflow is one that refuses nothing.
  claim before Lanes.add_seat(lane, _, tally) {
    Roster.next_lane returned lane and tally.is_empty()
  } except [Lanes.add_overflow]

  claim before Lanes.add_overflow(_, _, tally) { tally.is_empty() and tally is :full(_) }

  // A vacant place may still hold the counts of the writer that left.
  claim never uses Lanes except [Lanes.add_seat, Lanes.find_overflow, Lanes.add_overflow]

  if not Roster.has_recorder(@key) { panic(wrong_memory) }
  overflow = Lanes.find_overflow(overflow_lane, @key)
    else Lanes.add_overflow(overflow_lane, @key, Tally.new_full())

  Writer {
    place: Roster.take_vacant(@key) else @add_place(),
    overflow,
    spacing,
    longest_plain: stalls.longest_without_estimates(spacing),
  }
}

fn Recorder.add_place(self) -> Place {
  // The tally has to be in its lane before a collector can learn of the place.
  place = Lanes.add_seat(Roster.next_lane(), @key, Tally.new_compact())
  Roster.enroll(place)
  place
}

pub fn Recorder.collector(self) -> Collector {
  claim result.key == @key

  Collector { key: @key }
}

// One thread's way to record. Dropping it leaves the recorder, and what it recorded is still
// collected.
pub unique type Writer {
  place: Place,
  overflow: Place,
  spacing: Spacing?,
  longest_plain: Delay,  // A delay up to this one adds no estimates.
} cleanup Roster.vacate(place)
  claim @longest_plain == stalls.longest_without_estimates(@spacing)

pub inline fn Writer.record(self, delay: Delay) uses Lanes {
  claim never allocates
  claim never frees
  claim times_accepted() == 1
  claim before Lanes.count(lane, place, counted) {
    lane == @place.lane
      and place == @place
      and counted == delay
      and (@spacing is none or @spacing is some(expected) and delay < 2 * expected)
  }

  claim before Lanes.record_all(lane, place, batch, spacing) {
    @may_use(lane, place) and batch == [delay] and spacing == @spacing
  }

  claim never uses Lanes except [Lanes.count, Lanes.record_all]
  claim never uses Roster

  if delay > @longest_plain or not Lanes.count(@place.lane, @place, delay) { @record_all([delay]) }
}

// Records several delays in one handshake, which is most of what `record` costs. They all go in the
// same interval.
pub fn Writer.record_all(self, delays: [Delay]) uses Lanes {
  claim never allocates
  claim never frees
  claim times_accepted() == 1
  claim before Lanes.record_all(lane, place, batch, spacing) {
    @may_use(lane, place) and batch == delays and spacing == @spacing
  }

  claim never uses Lanes except [Lanes.record_all]
  claim never uses Roster

  if Lanes.record_all(@place.lane, @place, delays, @spacing) { return }
  if not Lanes.record_all(overflow_lane, @overflow, delays, @spacing) { panic(wrong_memory) }
}

pub type Collector { key: RecorderKey, spares: Spares = Spares {} }

// Returns what has been recorded and not yet collected. A delay that's recorded during this call is
// either in this interval or in the next. If the call is stopped, it takes nothing.
pub fn Collector.collect(edit self) -> Interval uses Roster, Lanes {
  claim @key == old @key

  // It returns the one offer that it accepted, or nothing if others have taken all that it offered.
  claim offers_accepted() <= 1
  claim offers_accepted() == 1
    or (identical(result, Interval {}) and last Roster.offered(@key) returned none)
  claim offers_accepted() == 0
    or any Roster.offered(key) returned offered {
      key == @key
        and offered is some(offer)
        and identical(offer.contents.value, result)
        and Roster.accept(@key, offer.number) returned true
    }

  claim before Roster.offer(key) { key == old @key and Spares.collect_all(_, key) returned _ }
  claim before Roster.offered(key) { Roster.offer(key) called }
  claim never uses Lanes except [Spares.collect_all]
  claim never uses Roster except [Spares.collect_all, Roster.offer, Roster.offered, Roster.accept]

  grace = Grace {}
  @spares.collect_all(@key)
  Roster.offer(@key)

  // This only goes around again if another collector has made a new offer of these counts and more.
  while Roster.offered(@key) is some(offer) {
    interval = copy offer.contents.value  // A limit can stop this, so it has to come first.
    if Roster.accept(@key, offer.number) {
      grace.cancel_cleanup()  // A limit could stop this as it ran the cleanup.
      return interval
    }
  }

  Interval {}
}

// A unit of work that may own a cleanup runs on a little after it passes a limit, which lets
// `collect` return what it has accepted. This cleanup mustn't use a port, for the same reason that
// `collect` takes an offer and not a hold, which ledger.stet gives.
unique type Grace {} cleanup do_nothing()

fn do_nothing() {}

// Collects as `collect` does, but the interval isn't final until it's confirmed. Use it where the
// caller may be stopped before it has finished with the figures, as a request may.
pub fn Collector.hold(edit self) -> HeldInterval uses Roster, Lanes {
  claim @key == old @key

  // The interval is what the ledger set aside under a new id, and it isn't settled yet.
  claim Roster.hold.calls.size == 1
  claim if succeeds { Roster.give_back never returned _ }
  claim Roster.new_id(@key) returned result.ticket.id
  claim any Roster.hold(id) returned contents {
    id == result.ticket.id and identical(contents, result.contents)
  }

  claim before Roster.hold(_) { Spares.collect_all(_, old @key) returned _ }
  claim never uses Lanes except [Spares.collect_all]
  claim never uses Roster.confirm
  claim never uses Roster.accept

  @spares.collect_all(@key)

  // The ticket comes first, so that there's no moment when a stop wouldn't give the interval back.
  ticket = Ticket { id: Roster.new_id(@key) }
  contents = Roster.hold(ticket.id)
  HeldInterval { ticket, contents }
}

// An interval that no other collection has, and that nobody waits for. If it's dropped unconfirmed,
// or its holder is stopped, the next collection has all of it.
pub unique type HeldInterval { ticket: Ticket, contents: Frozen<Interval> }

unique type Ticket { id: HoldId } cleanup give_back(id)

fn give_back(id: HoldId) {
  claim Roster.give_back(id) called
  claim never uses Roster except [Roster.has_recorder, Roster.give_back]

  if not Roster.has_recorder(id.recorder) { panic(wrong_memory) }
  Roster.give_back(id)
}

pub fn HeldInterval.interval(self) -> read Interval { @contents.value }

// Makes the interval final.
pub fn HeldInterval.confirm(take self) uses Roster {
  claim Roster.confirm(@ticket.id) called
  claim if succeeds { Roster.give_back never returned _ }
  claim before Roster.confirm(id) { id == @ticket.id }

  HeldInterval { ticket, .. } = take self
  if not Roster.has_recorder(ticket.id.recorder) { panic(wrong_memory) }
  Roster.confirm(ticket.id)

  // Giving it back would do nothing now, but a limit could stop the caller at that call.
  ticket.cancel_cleanup()
}

// A tally counts all of a call's delays if it returns true, and none of them otherwise.
spec fn times_accepted() -> Int {
  Lanes.count.calls.count(call => call.result == true)
    + Lanes.record_all.calls.count(call => call.result == true)
}

// A writer only shares the overflow once its own tally has refused the delays.
spec fn Writer.may_use(self, lane: Int, place: Place) -> Bool {
  (lane == @place.lane and place == @place)
    or (lane == overflow_lane and place == @overflow and Lanes.record_all(_, @place) returned false)
}

spec fn offers_accepted() -> Int { Roster.accept.calls.count(call => call.result == true) }
