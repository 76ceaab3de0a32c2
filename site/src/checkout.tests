import ./samples { attempt, landed }

const right = landed(attempt(70, 72, 74, 62))
const sloppy_edge = landed(attempt(70, 73, 73, 61))
const sloppy_ring = landed(attempt(70, 70, 73, 61))

fn after(entries: List<Entry>) -> Checkout {
  var checkout = Checkout(1, 0)
  for entry in entries {
    leg = checkout.next_leg() else panic("it ended early")
    expect checkout.finish(leg, entry)
  }

  checkout
}

test "she's ready after five portages with at most one Sloppy mark, and no sooner" {
  var entries = List.filled(5, right)
  expect after(entries).standing() == :ready
  entries[each(0..5)] = each(sloppy_edge, sloppy_ring)
  for done in 0..5 { expect after(entries[..done]).standing() == :checking(done) }
  expect after(entries).standing() == :ready and after(entries).next_leg() is none
}

test "it ends at the first landing that rules her out, with the reason" {
  (entry, why) = each(
    (landed(attempt(70, 73, 70, 58)), Shortfall.second_sloppy),
    (Entry { ..sloppy_edge, found_portage: false }, Shortfall.missed_portage),
    (landed(attempt(70, 250, 70, 58)), Shortfall.bad_mark(:edge, :reversed)),
    (landed(attempt(70, 70, 70, 59)), Shortfall.bad_mark(:correction, :miscounted)),
    (landed(attempt(70, 70, 70, 58, shown: [:ring])), Shortfall.bad_mark(:ring, :shown)),
  )
  checkout = after(List.filled(each(0, 4), right) + [entry])
  expect checkout.standing() == :not_yet(why) and checkout.next_leg() is none
}

expect after([sloppy_edge, right, sloppy_ring]).standing() == :not_yet(:second_sloppy)

test "giving up ends a checkout, but doesn't undo one that has ended" {
  (done, left) = each((4, Standing.not_yet(:gave_up)), (5, Standing.ready))
  var checkout = after(List.filled(done, right))
  checkout.give_up()
  expect checkout.standing() == left
}

test "a lake counts once, and only in its own checkout" {
  var first = Checkout(1, 0), second = Checkout(2, 0)
  leg = first.next_leg() else panic("it has begun")
  expect first.finish(leg, right)
  expect not first.finish(leg, right)
  expect not second.finish(leg, right)
}

test "the five lakes come in every order" {
  expect Set.of(List.filled_by(2000, seed => Checkout(1, seed).order)).size == 120
}
