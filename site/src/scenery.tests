import ./samples

test "a shore is drawn through exactly its own corners" {
  expect points(samples.box(1, 2, 30, 40)) == "1,2 30,2 30,40 1,40"
}
