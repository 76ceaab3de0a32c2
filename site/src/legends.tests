// The box is 120 by 40. Each step takes it from touching the room that's kept for a legend into it.
test "a box may come right up to the room that's kept for a legend, and no nearer" {
  (touching, step) = each(
    (Vector { x: 325.0 + 60.0, y: 60.0 }, Vector { x: -0.01 }),
    (Vector { x: 100.0, y: 90.0 + 20.0 }, Vector { y: -0.01 }),
    (Vector { x: 1050.0 - 60.0, y: 100.0 }, Vector { x: 0.01 }),
    (Vector { x: 1100.0, y: 212.0 + 20.0 }, Vector { y: -0.01 }),
    (Vector { x: 252.0 + 60.0, y: 950.0 }, Vector { x: -0.01 }),
    (Vector { x: 100.0, y: 924.0 - 20.0 }, Vector { y: 0.01 }),
  )
  box = Area { center: touching, reach: Vector { x: 60.0, y: 20.0 } }
  expect has_room(box) and not has_room(Area { ..box, center: touching + step })
}
