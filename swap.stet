// A collector's side of the handshake. It swaps each of a recorder's tallies for an empty spare,
// files the old one's counts in the ledger, and keeps it as the next spare.

part of latency

// Empty tallies to swap in. Most collectors never need a full one.
type Spares { compact: Tally? = none, full: Tally? = none }
  claim if @compact is some(spare) { spare.is_empty() and spare is :compact(_) }
  claim if @full is some(spare) { spare.is_empty() and spare is :full(_) }

// Moves the counts of all of a recorder's places to the ledger.
fn Spares.collect_all(edit self, recorder: RecorderKey) {
  // The swaps put no counts in. What they return is filed as it is, and only then released.
  claim before Lanes.swap_tally(lane, place, spare, is_full) {
    lane == place.lane and spare.is_empty() and is_full == (spare is :full(_))
  }

  claim before Roster.file(place, parked) { was_swapped_out(place, parked) }
  claim before Lanes.release(lane, place, number) {
    lane == place.lane
      and any Roster.file(at, parked) returned _ { at == place and parked.number == number }
  }

  // These are all that it does while it holds a lane's lock.
  claim never uses Lanes except [Lanes.swap_tally, Lanes.release, Lanes.find_overflow]
  claim before Lanes.find_overflow(lane, _) { lane == overflow_lane }

  // It leaves out no place that the recorder had as this began.
  claim any Roster.places(key) returned places {
    key == recorder and every place in places { Spares.collect_from(_, place) returned _ }
  }

  claim any Lanes.find_overflow(_, key) returned found {
    key == recorder
      and (found is none or found is some(place) and Spares.collect_from(_, place) returned _)
  }

  claim never uses Roster except [Roster.has_recorder, Roster.places, Roster.file]

  if not Roster.has_recorder(recorder) { panic(wrong_memory) }

  places = Roster.places(recorder)
  for done, place in places {
    invariant every each in places[..done] { Spares.collect_from(_, each) returned _ }

    @collect_from(place)
  }

  if Lanes.find_overflow(overflow_lane, recorder) is some(overflow) { @collect_from(overflow) }
}

// A tally that was left may be older than this collection, so it takes a second swap to be sure of
// all that was recorded before. If that finds one left too, it was swapped out since the first.
fn Spares.collect_from(edit self, place: Place) {
  claim before Lanes.swap_tally(_, at) { at == place }
  claim after Lanes.swap_tally returned (:swapped(parked) | :left(parked), _) {
    Lanes.release(_, place, parked.number) called
  }

  claim (any Lanes.swap_tally returned answer { answer.0 is :swapped(_) | :idle })
    or Lanes.swap_tally.calls.count(call => call.result is some((:left(_), _))) == 2

  for _ in 0..2 {
    var outcome = @swap_at(place, is_full: false)
    if outcome is :needs_full { outcome = @swap_at(place, is_full: true) }

    match take outcome {
      :swapped(parked) => {
        file_and_release(place, parked)
        return @reuse(parked.tally.into_owned())
      }
      :left(parked) => file_and_release(place, parked)
      :idle => return
      :needs_full | :missing => panic("a listed place has a tally, and takes a full spare")
    }
  }
}

// After a swap the lock is free again, and the writer carries on with what was the spare.
fn Spares.swap_at(edit self, place: Place, is_full: Bool) -> Swap<Tally> {
  spare = if is_full {
    @full.take() else Tally.new_full()
  } else {
    @compact.take() else Tally.new_compact()
  }

  (outcome, unused) = Lanes.swap_tally(place.lane, place, spare, is_full)
  if take unused is some(tally) { @reuse(tally) }
  outcome
}

fn Spares.reuse(edit self, take tally: Tally) {
  tally.clear()
  if tally is :full(_) { @full = tally } else { @compact = tally }
}

fn file_and_release(place: Place, parked: Parked<Tally>) {
  Roster.file(place, parked)
  _ = Lanes.release(place.lane, place, parked.number)
}

spec fn was_swapped_out(place: Place, parked: Parked<Tally>) -> Bool {
  any Lanes.swap_tally(_, at) returned answer {
    at == place and answer.0 is :swapped(given) | :left(given) and identical(given, parked)
  }
}
