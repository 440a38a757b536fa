import tasks
import ./buckets { Delay }
import ./model

fn new_place() -> Place { Place { recorder: tasks.Notify.new(), lane: 0, seat: 0 } }

fn parked_with(number: Int, delay: Delay) -> Parked<Tally> {
  var tally = if delay < 1 << 32 { Tally.new_compact() } else { Tally.new_full() }
  expect tally.count(delay)
  Parked { number, tally: Frozen.of(tally) }
}

fn Ledger.holds_just(edit self, id: HoldId, delays: [Delay]) -> Bool {
  model.counts_exactly(@hold(id).raw, delays)
}

test "a tally counts once, however often and however late it's filed" {
  var ledger = Ledger.new()
  place = new_place()
  for number in [1, 1, 2, 1, 2] { ledger.file(place, parked_with(number, number << 31)) }
  ledger.file(Place { ..place, seat: 1 }, parked_with(1, 7))
  expect ledger.holds_just(ledger.new_id(place.recorder), [7, 1 << 31, 1 << 32])
}

test "an interval is settled by the first call that confirms it or gives it back" {
  var ledger = Ledger.new()
  place = new_place()
  ledger.file(place, parked_with(1, 7))
  id = ledger.new_id(place.recorder)
  for _ in 0..2 { expect ledger.holds_just(id, [7]) }

  are_confirmed = [each(false, true), each(false, true)]
  for is_confirmed in are_confirmed {
    if is_confirmed { ledger.confirm(id) } else { ledger.give_back(id) }
  }

  expect ledger.held.is_empty()
  left: List<Delay> = if are_confirmed[0] { [] } else { [7] }
  expect ledger.holds_just(ledger.new_id(place.recorder), left)
}

test "an interval goes back to its own recorder" {
  var ledger = Ledger.new()
  places = [new_place(), new_place()]
  for at, place in places { ledger.file(place, parked_with(1, at)) }

  id = ledger.new_id(places[0].recorder)
  expect ledger.holds_just(id, [0])
  ledger.give_back(id)
  for at, place in reverse places {
    expect ledger.holds_just(ledger.new_id(place.recorder), [Delay(at)])
  }
}

fn Ledger.new_offer(edit self, recorder: RecorderKey) -> Offer {
  @offer(recorder)
  @offered(recorder) else panic("it was just made")
}

test "an offer is accepted once, and leaves what was filed since" {
  var ledger = Ledger.new()
  place = new_place()
  ledger.file(place, parked_with(1, 7))
  offer = ledger.new_offer(place.recorder)
  ledger.file(place, parked_with(2, 9))

  expect model.counts_exactly(offer.contents.raw, [7])
  expect not ledger.accept(tasks.Notify.new(), offer.number)
  expect ledger.accept(place.recorder, offer.number)
  expect not ledger.accept(place.recorder, offer.number)
  expect ledger.holds_just(ledger.new_id(place.recorder), [9])
}

test "an offer that isn't accepted goes into the next offer or held interval" {
  var ledger = Ledger.new()
  place = new_place()
  ledger.file(place, parked_with(1, 7))
  first = ledger.new_offer(place.recorder)
  ledger.file(place, parked_with(2, 9))

  if each(false, true) {
    expect model.counts_exactly(ledger.new_offer(place.recorder).contents.raw, [7, 9])
  } else {
    expect ledger.holds_just(ledger.new_id(place.recorder), [7, 9])
  }

  expect not ledger.accept(place.recorder, first.number)
}
