import ./samples { clean, landed, party_of, sloppy_edge }

test "a missing crossing is lost until a full logbook would have pushed it out anyway" {
  (earlier, (later, is_lost)) = (each(0, 150), each((99, true), (100, false)))
  (own, other) = (landed(sloppy_edge), landed(clean))
  var here = party_of(["Bow"])
  bows = here.next_assignment()
  for _ in 0..earlier { here.record(bows, other) }
  var elsewhere = copy here
  here.record(bows, own)
  kept = Receipt(bows, own, here.whose_turn())
  expect not kept.is_lost_from(here)

  // Another crossing takes its number, and then more follow.
  for _ in 0..1 + later { elsewhere.record(bows, other) }
  expect kept.is_lost_from(elsewhere) == is_lost
}
