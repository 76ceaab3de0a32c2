import ./samples { attempt, logbook_of }

test "a full logbook drops its oldest entry, and still counts it" {
  book = logbook_of(List.filled_by(103, n => attempt(n, n, n, n)))
  expect book.forgotten == 3 and book.entries.size == 100
  expect book.latest(2).map(entry => entry.attempt.course.degrees) == [101, 102]
  expect book.entries[0].attempt.course.degrees == 3
}
