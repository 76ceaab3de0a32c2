import ./samples { attempt }

test "the edge and the ring are explained by her own numbers" {
  made = attempt(70, 250, 238, 226)
  expect explanation(made, :edge)
    == "The line runs 070°, and your arrow pointed 250°. "
      + "It has to point from the canoe to the portage."
  expect explanation(made, :ring)
    == "Your plate lay at 250°, and you read 238°. "
      + "The ring’s N was on the needle, and not on the map’s north."
}

test "a correction's sum is shown, and wraps through north" {
  expect explanation(attempt(5, 5, 5, 353), :correction) == "For 12° east, 005° − 12° is 353°."
  expect explanation(attempt(5, 5, 5, 355), :correction)
    == "For 12° east, 005° − 12° is 353°. You subtracted 10°."
  expect explanation(attempt(355, 355, 355, 343, declination: -12), :correction)
    == "For 12° west, 355° + 12° is 007°. You subtracted 12° instead. East is least, and west is best."
}
