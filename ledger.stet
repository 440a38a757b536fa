// Keeps each recorder's counts from when they leave a lane until their interval is final.
//
// A collector can be stopped between any two of its calls, so it never has the only copy of a
// count. Each method here is one step that can't be stopped, and filing or settling twice does no
// harm. Recording never takes this lock, and nor do joining and leaving.
//
// Counts are pending once they've been filed. They leave in two ways, since neither can do the
// other's job.
// - A hold sets them aside until it's confirmed or given back, so its holder can take its time over
//   a report. But a holder that's stopped has to give them back, by a cleanup that calls a port.
//   Stet refuses a unit of work that has such a cleanup under two `with latency.Recording` blocks.
// - An offer leaves them pending while a collector copies them, and accepting it makes them final.
//   A stop leaves nothing to give back, so `collect` works under any `with`. But another collector
//   may take an offer over at any time, so nothing can be reported until it has been accepted.

import ./buckets { BucketIndex }
import ./compact { Compact }
import ./interval { Interval, View }
import ./lanes { Parked, Place, RecorderKey }
import ./tally { Tally }

pub data HoldId { recorder: RecorderKey, number: Int }

// Pending counts that a collector may copy, and then accept.
pub data Offer { number: Int, contents: Frozen<Interval> }

pub type Ledger {
  latest_filed: Map<Place, Int> = Map(),  // The number of each place's latest tally.
  pending: Map<RecorderKey, Pending> = Map(),
  pub readonly held: Map<HoldId, Frozen<Interval>> = Map(),
  pub readonly ids_given: Int = 0,  // Holds and offers are numbered together.
}
  claim every method except [file, pending_of] { identical(@latest_filed, old @latest_filed) }
  claim every method except [pending_of] { @ids_given >= old @ids_given }

  // An offer's contents never change, and its number isn't used again.
  claim every method except [pending_of] {
    every recorder: RecorderKey {
      if @offered(recorder) is some(offer) {
        @keeps_offer(old self, recorder) or old @ids_given < offer.number <= @ids_given
      }
    }
  }

  // An offer stands until it's accepted, or another collector of its recorder takes it over.
  claim every method except [offer, accept, hold, pending_of] {
    every recorder: RecorderKey { @keeps_offer(old self, recorder) }
  }

  // Only filing adds to what a recorder is owed, and only confirming or accepting takes from it.
  claim every method except [file, confirm, accept, pending_of] {
    every recorder: RecorderKey, view: View, index: BucketIndex {
      @owed_in(recorder, view, index) == (old self).owed_in(recorder, view, index)
    }
  }

// What the next interval of a recorder will have. Compact tallies are added up in `gathered` first.
type Pending {
  gathered: Box<Compact> = Box.of(Compact.new()),
  rest: Interval = Interval {},
  offer: Offer? = none,
}

pub fn Ledger.new() -> Ledger { Ledger {} }

// Adds a tally's counts to the next interval, unless some collector already has.
pub fn Ledger.file(edit self, place: Place, parked: Parked<Tally>) {
  spec is_new = parked.number > (old self).latest_from(place)

  claim identical(@held, old @held)
  claim every each: Place {
    @latest_from(each)
      == if is_new and each == place { parked.number } else { (old self).latest_from(each) }
  }

  claim every recorder: RecorderKey, view: View, index: BucketIndex {
    @pending_in(recorder, view, index)
      == (old self).pending_in(recorder, view, index)
        + if is_new and recorder == place.recorder { parked.tally.count_in(view, index) } else { 0 }
  }

  if parked.number <= @latest_from(place) { return }
  @latest_filed[place] = parked.number
  @pending_of(place.recorder).add(parked.tally.value)
}

pub fn Ledger.new_id(edit self, recorder: RecorderKey) -> HoldId {
  claim result == HoldId { recorder, number: old @ids_given + 1 } and @ids_given == result.number
  claim identical(@held, old @held) and identical(@pending, old @pending)

  @ids_given += 1
  HoldId { recorder, number: @ids_given }
}

// Sets aside all that's pending. The holder shares it, and reads it with no lock held.
pub fn Ledger.hold(edit self, id: HoldId) -> Frozen<Interval> {
  claim @held.get(id) is some(kept) and identical(kept, result)
  claim @keeps_other_holds(old self, id) and @keeps_other_offers(old self, id.recorder)
  claim if (old @held).has(id) {
    identical(self, old self)
  } else {
    every view: View, index: BucketIndex {
      result.count_in(view, index) == (old self).pending_in(id.recorder, view, index)
    }
  }

  claim (old @held).has(id) or every recorder: RecorderKey, view: View, index: BucketIndex {
    @pending_in(recorder, view, index)
      == if recorder == id.recorder { 0 } else { (old self).pending_in(recorder, view, index) }
  }

  if @held.get(id) is some(interval) { return interval }
  interval = Frozen.of(@pending_of(id.recorder).take_all())
  @held[id] = interval
  interval
}

pub fn Ledger.confirm(edit self, id: HoldId) {
  claim not @held.has(id) and @keeps_other_holds(old self, id)
  claim identical(@pending, old @pending)
  claim every recorder: RecorderKey, view: View, index: BucketIndex {
    @owed_in(recorder, view, index)
      == (old self).owed_in(recorder, view, index)
        - if recorder == id.recorder { (old self).held_in(id, view, index) } else { 0 }
  }

  _ = @held.swap_remove(id)
}

// This adds to what's pending at once, so intervals that are given back don't pile up.
pub fn Ledger.give_back(edit self, id: HoldId) {
  claim not @held.has(id) and @keeps_other_holds(old self, id)
  claim every recorder: RecorderKey, view: View, index: BucketIndex {
    @pending_in(recorder, view, index)
      == (old self).pending_in(recorder, view, index)
        + if recorder == id.recorder { (old self).held_in(id, view, index) } else { 0 }
  }

  interval = @held.swap_remove(id) else return
  @pending_of(id.recorder).rest.add(interval.value)
}

// Offers all that's pending, which includes any earlier offer that hasn't been accepted.
pub fn Ledger.offer(edit self, recorder: RecorderKey) {
  claim identical(@held, old @held) and @keeps_other_offers(old self, recorder)
  claim @offered(recorder) is some(offer) and every view: View, index: BucketIndex {
    offer.contents.count_in(view, index) == (old self).pending_in(recorder, view, index)
  }

  @ids_given += 1
  number = @ids_given
  edit pending = @pending_of(recorder)
  pending.offer = Offer { number, contents: Frozen.of(pending.take_all()) }
}

// Returns none once the latest offer has been accepted, or has gone into a held interval.
pub fn Ledger.offered(self, recorder: RecorderKey) -> Offer? { @pending.get(recorder)?.offer }

// Makes an offer final, unless it's no longer the one that's offered.
pub fn Ledger.accept(edit self, recorder: RecorderKey, number: Int) -> Bool {
  claim result == ((old self).offered(recorder) is some(offer) and offer.number == number)
  claim identical(@held, old @held) and @keeps_other_offers(old self, recorder)
  claim if result { @offered(recorder) is none } else { @keeps_offer(old self, recorder) }
  claim every each: RecorderKey, view: View, index: BucketIndex {
    @pending_in(each, view, index)
      == (old self).pending_in(each, view, index)
        - if result and each == recorder and (old self).offered(recorder) is some(offer) {
          offer.contents.count_in(view, index)
        } else {
          0
        }
  }

  edit pending = @pending.get(recorder) else return false
  if pending.offer?.number != number { return false }
  pending.offer = none
  true
}

pub fn Ledger.latest_from(self, place: Place) -> Int { @latest_filed.get(place) else 0 }

inline fn Ledger.pending_of(edit self, recorder: RecorderKey) -> edit Pending {
  @pending.get_or_insert_by(recorder, () => Pending {})
}

fn Pending.add(edit self, tally: Tally) {
  claim every view: View, index: BucketIndex {
    @count_in(view, index) == (old self).count_in(view, index) + tally.count_in(view, index)
  }

  :compact(compact) = tally else return tally.add_to(edit @rest)
  if not @gathered.has_room_for(compact.value) { @gathered.drain_into(edit @rest) }
  compact.merge_into(edit @gathered.value)
}

fn Pending.take_all(edit self) -> Interval {
  claim every view: View, index: BucketIndex {
    result.count_in(view, index) == (old self).count_in(view, index) and @count_in(view, index) == 0
  }

  if @offer.take() is some(offer) { @rest.add(offer.contents.value) }
  @gathered.drain_into(edit @rest)
  replace(edit @rest, Interval {})
}

spec fn Pending.count_in(self, view: View, index: BucketIndex) -> Int {
  offered = if @offer is some(offer) { offer.contents.count_in(view, index) } else { 0 }
  @rest.count_in(view, index) + offered + @gathered.count_in(view, index)
}

pub spec fn Ledger.pending_in(self, recorder: RecorderKey, view: View, index: BucketIndex) -> Int {
  if @pending.get(recorder) is some(pending) { pending.count_in(view, index) } else { 0 }
}

pub spec fn Ledger.held_in(self, id: HoldId, view: View, index: BucketIndex) -> Int {
  if @held.get(id) is some(interval) { interval.count_in(view, index) } else { 0 }
}

// The counts that have been filed, and aren't in a final interval yet.
pub spec fn Ledger.owed_in(self, recorder: RecorderKey, view: View, index: BucketIndex) -> Int {
  @pending_in(recorder, view, index)
    + @held.entry_list().sum(entry => if entry.key.recorder == recorder {
      entry.value.count_in(view, index)
    } else {
      0
    })
}

spec fn Ledger.keeps_other_holds(self, before: Ledger, changed: HoldId) -> Bool {
  every id: HoldId {
    id == changed or identical(@held.get(id), before.held.get(id))
  }
}

spec fn Ledger.keeps_offer(self, before: Ledger, recorder: RecorderKey) -> Bool {
  identical(@offered(recorder), before.offered(recorder))
}

spec fn Ledger.keeps_other_offers(self, before: Ledger, changed: RecorderKey) -> Bool {
  every recorder: RecorderKey { recorder == changed or @keeps_offer(before, recorder) }
}
