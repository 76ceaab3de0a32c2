import ./samples { attempt, clean_but, reversed_ring, sloppy_edge, sloppy_ring, worked }

test "the edge and the ring are explained by her own numbers" {
  made = attempt(70, 250, 180, 168)
  expect explanation(made, :edge)
    == "The line runs 070°, and your arrow pointed 250°. "
      + "It has to point from the canoe to the portage."
  expect explanation(made, :ring)
    == "Your plate lay at 250°, and you read 180°. "
      + "The ring’s N was on the needle, and not on the map’s north."
}

test "a correction's sum is shown, and wraps through north" {
  expect explanation(attempt(5, 5, 5, 353), :correction) == "For 12° east, 005° − 12° is 353°."
  expect explanation(attempt(5, 5, 5, 355), :correction)
    == "For 12° east, 005° − 12° is 353°. You subtracted 10°."
  expect explanation(attempt(355, 355, 355, 343, declination: -12), :correction)
    == "For 12° west, 355° + 12° is 007°. You subtracted 12° instead. East is least, and west is best."
}

test "each mistake with the edge or the ring has its own advice" {
  (made, stage, advice) = each(
    (clean_but(edge: 1), Stage.edge, "your arrow pointed 071°."),
    (sloppy_edge, Stage.edge, "Check both ends of the edge."),
    (clean_but(edge: 90), Stage.edge, "until its edge lies on the line."),
    (clean_but(edge: 6, ring: 1), Stage.ring, "Your plate lay at 076°, and you read 077°."),
    (sloppy_ring, Stage.ring, "weren’t quite parallel to the map’s."),
    (reversed_ring, Stage.ring, "pointed down the map, to the south."),
    (clean_but(ring: 90), Stage.ring, "until its N points up the map."),
  )
  expect explanation(made, stage).ends_with(advice)
}

test "a correction is explained from her own reading, even when that was wrong" {
  expect explanation(attempt(70, 76, 80, 80), :correction)
    == "For 12° east, 080° − 12° is 068°. You left the ring as it was."
  expect explanation(attempt(70, 76, 80, 92), :correction)
    == "For 12° east, 080° − 12° is 068°. You added 12° instead. East is least, and west is best."
}

test "a stage that was shown says why it's a miss, and gives no advice" {
  made = clean_but(edge: 180, ring: -90, correction: :skipped, shown: [:edge, :ring, :correction])
  expect explanation(made, each(Stage.all))
    .ends_with("°. You asked to be shown, which counts as a miss.")
}

test "the heading names the island that she ran into" {
  var aground = worked(edge: 8, lesson: :narrows)
  aground.advance()
  expect aground.landing().island is some(name) and headline(aground) == "Aground on {name}"
}

test "a landing that's in sight of the portage, but not at it, is given its distance" {
  var near = worked(edge: -2)
  near.advance()
  expect headline(near) == "You found the portage" and near.meters_off() > 10
  expect outcome(near)
    .ends_with("2° left of the line, and landed {near.meters_off()} m from the portage.")
}
