// Measures delays on many threads, and reports their percentiles without pausing those threads.

pub module

import tasks
import ./buckets { BucketIndex }
import ./compact { Compact }
import ./histogram
import ./interval
import ./lanes { Lane, Place, RecorderKey, Swap, overflow_lane }
import ./roster { Members }
import ./row
import ./stalls
import ./tally { Tally }
import ./window

must only panic explicitly

pub type Delay = buckets.Delay
pub type Spacing = stalls.Spacing
pub type Bucket = buckets.Bucket
pub type Count = row.Count
pub type Percent = histogram.Percent
pub type Histogram = histogram.Histogram
pub type Interval = interval.Interval
pub type Window = window.Window

// The memory that threads share. Provide it once, around the call that starts them, as in
// `with latency.Recording = latency.Memory {} { … }`. It serves any number of recorders.
pub port Recording {}

pub data Memory {}

pub Memory is Recording {
  with Roster = Members.new()
  with Lanes = lanes.all_lanes<Tally>()
}

// Callers can't use these directly. They're declared here so that a `uses` list can name them.
locked port Lanes = Lane<Tally> {
  add_seat,
  find_overflow,
  add_overflow,
  count,
  record_all,
  swap_tally,
}

locked port Roster = Members {
  add_recorder,
  has_recorder,
  next_lane,
  enroll,
  take_vacant,
  vacate,
  places,
}

// Only a writer's calls can read a tally under its lane's lock. Anything else may just move one.
claim never uses Lanes except [
  Recorder.join,
  Writer.record,
  Writer.record_all,
  Lanes.find_overflow,
  Lanes.swap_tally,
]

const wrong_memory =
  "a recorder is only used under the `with latency.Recording` that it was made in"

// One kind of delay, such as the time to acknowledge an order. Any thread can use it or a copy.
pub type Recorder { key: RecorderKey }

pub fn Recorder.new() -> Recorder uses tasks, Roster {
  key = tasks.Notify.new()
  Roster.add_recorder(key)
  Recorder { key }
}

// Returns a writer with a histogram of its own. This may allocate, so that recording needn't.
//
// A thread that sends requests at a steady pace, and waits for each, passes that pace as `spacing`.
// Its stalls then add estimates to the corrected view.
pub fn Recorder.join(self, spacing: Spacing? = none) -> Writer uses Roster, Lanes {
  claim result.spacing == spacing

  // The place was either vacant or has just been made, and both are places that collectors visit.
  claim Roster.take_vacant(@key) returned some(result.place)
    or (Lanes.add_seat(recorder: @key) returned result.place and Roster.enroll(result.place) called)
  claim Lanes.find_overflow(overflow_lane, @key) returned some(result.overflow)
    or Lanes.add_overflow(overflow_lane, @key) returned result.overflow

  // A new tally brings no counts with it, and the overflow is one that refuses nothing.
  claim before Lanes.add_seat(lane, _, tally) {
    Roster.next_lane returned lane and tally.is_empty()
  } except [Lanes.add_overflow]

  claim before Lanes.add_overflow(_, _, tally) { tally.is_empty() and tally is :full(_) }

  // A vacant place may still hold the counts of the writer that left.
  claim never uses Lanes except [Lanes.add_seat, Lanes.find_overflow, Lanes.add_overflow]

  if not Roster.has_recorder(@key) { panic(wrong_memory) }
  overflow = Lanes.find_overflow(overflow_lane, @key)
    else Lanes.add_overflow(overflow_lane, @key, Tally.new_full())

  Writer {
    place: Roster.take_vacant(@key) else @add_place(),
    overflow,
    spacing,
    longest_plain: stalls.longest_without_estimates(spacing),
  }
}

fn Recorder.add_place(self) -> Place {
  // The tally has to be in its lane before a collector can learn of the place.
  place = Lanes.add_seat(Roster.next_lane(), @key, Tally.new_compact())
  Roster.enroll(place)
  place
}

pub fn Recorder.collector(self) -> Collector {
  claim result.key == @key

  Collector { key: @key }
}

// One thread's way to record. Dropping it leaves the recorder, and what it recorded is still
// collected.
pub unique type Writer {
  place: Place,
  overflow: Place,
  spacing: Spacing?,
  longest_plain: Delay,  // A delay up to this one adds no estimates.
} cleanup Roster.vacate(place)
  claim @longest_plain == stalls.longest_without_estimates(@spacing)

pub inline fn Writer.record(self, delay: Delay) uses Lanes {
  claim never allocates
  claim never frees
  claim times_accepted() == 1
  claim before Lanes.count(lane, place, counted) {
    lane == @place.lane
      and place == @place
      and counted == delay
      and (@spacing is none or @spacing is some(expected) and delay < 2 * expected)
  }

  claim before Lanes.record_all(lane, place, batch, spacing) {
    @may_use(lane, place) and batch == [delay] and spacing == @spacing
  }

  claim never uses Lanes except [Lanes.count, Lanes.record_all]
  claim never uses Roster

  if delay > @longest_plain or not Lanes.count(@place.lane, @place, delay) { @record_all([delay]) }
}

// Records several delays in one handshake, which is most of what `record` costs. They all go in the
// same interval.
pub fn Writer.record_all(self, delays: [Delay]) uses Lanes {
  claim never allocates
  claim never frees
  claim times_accepted() == 1
  claim before Lanes.record_all(lane, place, batch, spacing) {
    @may_use(lane, place) and batch == delays and spacing == @spacing
  }

  claim never uses Lanes except [Lanes.record_all]
  claim never uses Roster

  if Lanes.record_all(@place.lane, @place, delays, @spacing) { return }
  if not Lanes.record_all(overflow_lane, @overflow, delays, @spacing) { panic(wrong_memory) }
}

// A tally counts all of a call's delays if it returns true, and none of them otherwise.
spec fn times_accepted() -> Int {
  Lanes.count.calls.count(call => call.result == true)
    + Lanes.record_all.calls.count(call => call.result == true)
}

// A writer only shares the overflow once its own tally has refused the delays.
spec fn Writer.may_use(self, lane: Int, place: Place) -> Bool {
  (lane == @place.lane and place == @place)
    or (lane == overflow_lane and place == @overflow and Lanes.record_all(_, @place) returned false)
}

pub type Collector {
  key: RecorderKey,
  spares: Spares = Spares {},
  gathered: Box<Compact> = Box.of(Compact.new()),  // Compact tallies are added up here first.
}
  claim @gathered.is_empty()

// Most collectors never need a full spare.
type Spares { compact: Tally = Tally.new_compact(), full: Tally? = none }
  claim @compact.is_empty() and @compact is :compact(_)
  claim if @full is some(spare) { spare.is_empty() and spare is :full(_) }

// Returns what has been recorded and not yet collected. A delay that's recorded during this call is
// either in this interval or in the next.
pub fn Collector.collect(edit self) -> Interval uses Roster, Lanes {
  claim @key == old @key

  // The interval is exactly what the swaps took out of the lanes, and they put nothing in.
  claim every index: BucketIndex {
    result.raw.count_in(index) == raw_taken(index)
      and result.estimated.count_in(index) == estimates_taken(index)
  }

  claim before Lanes.swap_tally(lane, place, spare, is_full) {
    lane == place.lane and spare.is_empty() and is_full == (spare is :full(_))
  }

  claim never uses Lanes.swap_tally except [swap_at]

  // These are all that it does while it holds a lane's lock.
  claim never uses Lanes except [Lanes.swap_tally, Lanes.find_overflow]
  claim before Lanes.find_overflow(lane, _) { lane == overflow_lane }

  // It leaves out no place that the recorder had as it began.
  claim any Roster.places(key) returned places {
    key == @key and every place in places { was_emptied(place) }
  }

  claim any Lanes.find_overflow(lane, key) returned found {
    lane == overflow_lane
      and key == @key
      and (found is none or found is some(place) and was_emptied(place))
  }

  if not Roster.has_recorder(@key) { panic(wrong_memory) }

  var collected = Interval {}
  places = Roster.places(@key)
  for done, place in places {
    invariant every index: BucketIndex {
      collected.raw.count_in(index) + @gathered.raw_in(index) == raw_taken(index)
        and collected.estimated.count_in(index) + @gathered.estimated_in(index)
          == estimates_taken(index)
    }

    invariant every each in places[..done] { was_emptied(each) }

    @spares.collect_from(place, edit @gathered.value, edit collected)
  }

  if Lanes.find_overflow(overflow_lane, @key) is some(overflow) {
    @spares.collect_from(overflow, edit @gathered.value, edit collected)
  }

  @gathered.drain_into(edit collected)
  collected
}

// After a swap the lock is free again, and the writer carries on with what was the spare.
fn Spares.collect_from(edit self, place: Place, edit gathered: Compact, edit collected: Interval) {
  claim was_emptied(place)
  claim every index: BucketIndex {
    collected.raw.count_in(index) + gathered.raw_in(index)
      == (old collected).raw.count_in(index) + (old gathered).raw_in(index) + raw_taken(index)
  }

  claim every index: BucketIndex {
    collected.estimated.count_in(index) + gathered.estimated_in(index)
      == (old collected).estimated.count_in(index)
        + (old gathered).estimated_in(index)
        + estimates_taken(index)
  }

  outcome = swap_at(place, edit @compact).outcome
  if outcome is :missing { panic("a listed place has a tally") }

  :compact(compact) = edit @compact else panic("a compact spare is swapped for a compact tally")
  if not gathered.has_room_for(compact.value) { gathered.drain_into(edit collected) }
  compact.merge_into(edit gathered)
  compact.clear()

  if outcome is :needs_full {
    var tally = @full.take() else Tally.new_full()
    _ = swap_at(place, edit tally)
    tally.add_to(edit collected)
    tally.clear()
    if tally is :full(_) { @full = tally }
  }
}

// A claim can't add up what a port's calls left in an argument, so this keeps that for the proofs.
data Handover {
  outcome: Swap,
  place: ProofOnly<Place>,
  had_full: ProofOnly<Bool>,
  taken: ProofOnly<Tally>,
}

inline fn swap_at(place: Place, edit spare: Tally) -> Handover {
  claim Lanes.swap_tally.calls.size == 1
  claim every Lanes.swap_tally(_, swapped, left, _) returned outcome {
    swapped == result.place and outcome == result.outcome and identical(left, result.taken)
  }

  claim before Lanes.swap_tally(_, _, given, _) { identical(given, old spare) }
  claim identical(spare, result.taken)
    and result.place == place
    and result.had_full == (old spare is :full(_))

  is_full = spare is :full(_)
  outcome = Lanes.swap_tally(place.lane, place, edit spare, is_full)
  Handover {
    outcome,
    place: proof_only(place),
    had_full: proof_only(is_full),
    taken: proof_only(spare),
  }
}

spec fn raw_taken(index: BucketIndex) -> Int {
  swap_at.calls.sum(call => if call.result is some(swap) { swap.taken.raw_in(index) } else { 0 })
}

spec fn estimates_taken(index: BucketIndex) -> Int {
  swap_at.calls.sum(call => if call.result is some(swap) {
    swap.taken.estimated_in(index)
  } else {
    0
  })
}

// A lane never turns down a full spare, unless its own tally is empty.
spec fn was_emptied(place: Place) -> Bool {
  any swap_at returned swap {
    swap.place == place and (swap.had_full or swap.outcome is :swapped | :idle)
  }
}
