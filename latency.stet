// Measures delays on many threads, and reports their percentiles without pausing those threads.

pub module

import tasks
import ./buckets
import ./histogram
import ./interval
import ./lanes { Lane, Place, RecorderKey }
import ./roster { Members }
import ./row
import ./stalls
import ./tally { Tally }
import ./window

must only panic explicitly

pub type Delay = buckets.Delay
pub type Spacing = stalls.Spacing
pub type Bucket = buckets.Bucket
pub type Count = row.Count
pub type Percent = histogram.Percent
pub type Histogram = histogram.Histogram
pub type Interval = interval.Interval
pub type Window = window.Window

// The memory that threads share. Provide it once, around the call that starts them, as in
// `with latency.Recording = latency.Memory {} { … }`. It serves any number of recorders.
pub port Recording {}

pub data Memory {}

pub Memory is Recording {
  with Roster = Members.new()
  with Lanes = lanes.all_lanes()
}

// Callers can't use these directly. They're declared here so that a `uses` list can name them.
locked port Lanes = Lane { add_seat, record, record_all, swap_tally }

locked port Roster = Members {
  add_recorder,
  has_recorder,
  next_lane,
  enroll,
  take_vacant,
  vacate,
  places,
}

const wrong_memory =
  "a recorder is only used under the `with latency.Recording` that it was made in"

// One kind of delay, such as the time to acknowledge an order. Any thread can use it or a copy.
pub type Recorder { key: RecorderKey }

pub fn Recorder.new() -> Recorder uses tasks, Roster {
  key = tasks.Notify.new()
  Roster.add_recorder(key)
  Recorder { key }
}

// Returns a writer with a histogram of its own. This may allocate, so that recording needn't.
//
// A thread that sends requests at a steady pace, and waits for each, passes that pace as `spacing`.
// Its stalls then add estimates to the corrected view.
pub fn Recorder.join(self, spacing: Spacing? = none) -> Writer uses Roster, Lanes {
  if not Roster.has_recorder(@key) { panic(wrong_memory) }
  Writer { place: Roster.take_vacant(@key) else @add_place(), spacing }
}

fn Recorder.add_place(self) -> Place {
  // The tally has to be in its lane before a collector can learn of the place.
  place = Lanes.add_seat(Roster.next_lane(), @key, Tally.new())
  Roster.enroll(place)
  place
}

pub fn Recorder.collector(self) -> Collector { Collector { key: @key, spare: Tally.new() } }

// One thread's way to record. Dropping it leaves the recorder, and what it recorded is still
// collected.
pub unique type Writer { place: Place, spacing: Spacing? } cleanup Roster.vacate(place)

pub fn Writer.record(self, delay: Delay) uses Lanes {
  claim never allocates
  claim never frees

  if not Lanes.record(@place.lane, @place, delay, @spacing) { panic(wrong_memory) }
}

// Records several delays in one handshake, which is most of what `record` costs. They all go in the
// same interval.
pub fn Writer.record_all(self, delays: [Delay]) uses Lanes {
  claim never allocates
  claim never frees

  if not Lanes.record_all(@place.lane, @place, delays, @spacing) { panic(wrong_memory) }
}

pub type Collector { key: RecorderKey, spare: Tally }
  claim @spare.is_empty()

// Returns what has been recorded and not yet collected. A delay that's recorded during this call is
// either in this interval or in the next.
pub fn Collector.collect(edit self) -> Interval uses Roster, Lanes {
  if not Roster.has_recorder(@key) { panic(wrong_memory) }

  var collected = Interval {}
  for place in Roster.places(@key) {
    if not Lanes.swap_tally(place.lane, place, edit @spare) { panic("a listed place has a tally") }

    // The lock is free again, and the writer carries on with what was the spare.
    @spare.drain_into(edit collected)
  }

  collected
}
