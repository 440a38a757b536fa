import sim
import ./tally { Tally }

// test/locked_allocation.sh checks that a swap allocates nothing else.
test "a swap's cell is small, however large its tally is" {
  is_full = each(false, true)
  var spare: Tally? = if is_full { Tally.new_full() } else { Tally.new_compact() }
  var lane = Lane<Tally> {}
  place = lane.add_seat(0, tasks.Notify.new(), spare else panic("it was just made"))
  expect lane.count(0, place, 7)

  allocated = sim.bytes_allocated(() => {
    tally = spare.take() else panic("this runs once")
    expect lane.swap_tally(0, place, tally, is_full).0 is :swapped(_)
  })

  expect allocated <= 64
}
