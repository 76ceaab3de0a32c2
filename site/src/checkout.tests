import ./samples { clean_but, landed }

const right = landed(clean_but(edge: 2, ring: 2))
const barely_sloppy_edge = landed(clean_but(edge: 3))
const barely_sloppy_ring = landed(clean_but(ring: 3))

fn after(entries: List<Entry>) -> Checkout {
  var checkout = Checkout(1, 0)
  for entry in entries {
    leg = checkout.next_leg() else panic("it ended early")
    expect checkout.finish(leg, entry)
  }

  checkout
}

test "she's ready after five portages with at most one Sloppy mark, and no sooner" {
  var entries = List.filled(5, right)
  expect after(entries).standing() == :ready
  entries[each(0..5)] = each(barely_sloppy_edge, barely_sloppy_ring)
  for done in 0..5 { expect after(entries[..done]).standing() == :checking(done) }
  expect after(entries).standing() == :ready and after(entries).next_leg() is none
}

test "it ends at the first landing that rules her out, with the reason" {
  (entry, why) = each(
    (landed(clean_but(edge: 3, ring: -3)), Shortfall.second_sloppy),
    (Entry { ..barely_sloppy_edge, found_portage: false }, Shortfall.missed_portage),
    (landed(clean_but(edge: 180, ring: -180)), Shortfall.bad_mark(:edge, :reversed)),
    (landed(clean_but(correction: :off_by(1))), Shortfall.bad_mark(:correction, :miscounted)),
    (landed(clean_but(shown: [:ring])), Shortfall.bad_mark(:ring, :shown)),
  )
  checkout = after(List.filled(each(0, 4), right) + [entry])
  expect checkout.standing() == :not_yet(why) and checkout.next_leg() is none
}

expect after([barely_sloppy_edge, right, barely_sloppy_ring]).standing() == :not_yet(:second_sloppy)

test "giving up ends a checkout, but doesn't undo one that has ended" {
  (done, left) = each((4, Standing.not_yet(:gave_up)), (5, Standing.ready))
  var checkout = after(List.filled(done, right))
  checkout.give_up()
  expect checkout.standing() == left
}

test "a lake counts once, and only in its own checkout" {
  var first = Checkout(1, 0), second = Checkout(2, 0)
  leg = first.next_leg() else panic("it has begun")
  expect first.finish(leg, right)
  expect not first.finish(leg, right)
  expect not second.finish(leg, right)
}

test "the five lakes come in every order" {
  expect Set.of(List.filled_by(2000, seed => Checkout(1, seed).order)).size == 120
}
