import ./samples { attempt, worked }

test "the edge and the ring are explained by her own numbers" {
  made = attempt(70, 250, 180, 168)
  expect explanation(made, :edge)
    == "The line runs 070°, and your arrow pointed 250°. "
      + "It has to point from the canoe to the portage."
  expect explanation(made, :ring)
    == "Your plate lay at 250°, and you read 180°. "
      + "The ring’s N was on the needle, and not on the map’s north."
}

test "a correction's sum is shown, and wraps through north" {
  expect explanation(attempt(5, 5, 5, 353), :correction) == "For 12° east, 005° − 12° is 353°."
  expect explanation(attempt(5, 5, 5, 355), :correction)
    == "For 12° east, 005° − 12° is 353°. You subtracted 10°."
  expect explanation(attempt(355, 355, 355, 343, declination: -12), :correction)
    == "For 12° west, 355° + 12° is 007°. You subtracted 12° instead. East is least, and west is best."
}

test "each mistake with the edge or the ring has its own advice" {
  (made, stage, advice) = each(
    (attempt(70, 71, 71, 59), Stage.edge, "your arrow pointed 071°."),
    (attempt(70, 76, 76, 64), Stage.edge, "Check both ends of the edge."),
    (attempt(70, 160, 160, 148), Stage.edge, "until its edge lies on the line."),
    (attempt(70, 76, 77, 65), Stage.ring, "Your plate lay at 076°, and you read 077°."),
    (attempt(70, 70, 76, 64), Stage.ring, "weren’t quite parallel to the map’s."),
    (attempt(70, 70, 250, 238), Stage.ring, "pointed down the map, to the south."),
    (attempt(70, 70, 160, 148), Stage.ring, "until its N points up the map."),
  )
  expect explanation(made, stage).ends_with(advice)
}

test "a correction is explained from her own reading, even when that was wrong" {
  expect explanation(attempt(70, 76, 80, 80), :correction)
    == "For 12° east, 080° − 12° is 068°. You left the ring as it was."
  expect explanation(attempt(70, 76, 80, 92), :correction)
    == "For 12° east, 080° − 12° is 068°. You added 12° instead. East is least, and west is best."
}

test "a stage that was shown says why it's a miss, and gives no advice" {
  made = attempt(70, 250, 160, 160, shown: [:edge, :ring, :correction])
  expect explanation(made, each(Stage.all))
    .ends_with("°. You asked to be shown, which counts as a miss.")
}

test "the heading names the island that she ran into" {
  var aground = worked(edge: 8, lesson: :narrows)
  aground.advance()
  expect aground.landing().island is some(name) and headline(aground) == "Aground on {name}"
}

test "a landing that's in sight of the portage, but not at it, is given its distance" {
  var near = worked(edge: -2)
  near.advance()
  expect headline(near) == "You found the portage" and near.meters_off() > 10
  expect outcome(near)
    .ends_with("2° left of the line, and landed {near.meters_off()} m from the portage.")
}
