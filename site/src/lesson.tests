import ./marking { Attempt }
import ./samples { backward_east, backward_west, clean, clean_but, logbook_of, reversed_edge }
import ./samples { reversed_ring, sloppy_edge, sloppy_ring }

fn after(attempts: List<Attempt>) -> Lesson { choose(logbook_of(attempts)) }

test "each kind of mistake has its own lesson" {
  expect after([]) == :open_water and after([clean]) == :open_water
  expect after([sloppy_edge]) == :narrows
  expect after([reversed_edge]) == :about_face
  expect after([sloppy_ring]) == :fine_ring
  expect after([reversed_ring]) == :upside_down
  expect after([backward_east]) == :far_east
  expect after([backward_west]) == :far_west
}

test "the lesson goes by the stage's latest mistake" {
  expect after([sloppy_edge, reversed_edge, clean]) == :about_face
  expect after([reversed_edge, sloppy_edge]) == :narrows
}

test "a stage that was shown is drilled as a miss, and never as reversed" {
  expect after([clean_but(edge: 180, shown: [:edge])]) == :narrows
  expect after([reversed_edge, clean_but(shown: [:edge])]) == :narrows
  expect after([clean_but(ring: 180, shown: [:ring])]) == :fine_ring
  expect after(List.filled(5, clean_but(shown: [:correction]))) == :far_east
  expect after([clean_but(declination: -12, shown: [:correction])]) == :far_west
}

test "a correction is drilled on both sides before it's cleared" {
  expect after([backward_east, clean]) == :far_west
  expect after([backward_east, clean, clean]) == :open_water
}

test "a habit outweighs one slip, and a tie goes to the fresher mistake, then the earlier stage" {
  expect stage_of(after([backward_east, backward_east, sloppy_edge])) == some(:correction)
  expect stage_of(after([sloppy_edge, backward_east])) == some(:correction)
  expect stage_of(after([clean_but(edge: 6, correction: :backward)])) == some(:edge)
}

test "mistakes from more than eight crossings ago don't count" {
  history = List.filled(5, backward_east) + List.filled(6, clean)
  expect stage_of(after(history + [backward_east, sloppy_edge])) == some(:edge)
}

test "any lesson can be planned" (lesson: Lesson, seed: u32) {
  var rng = random.new(seed)
  planned = plan(lesson, edit rng)
  expect planned.course != planned.plate
}

test "open water runs in every direction, with every declination on both sides" {
  var rng = random.new(1)
  plans = List.filled_by(600, _ => plan(:open_water, edit rng))
  expect Set.of(plans.map(planned => planned.course.degrees / 30)).size == 12
  expect Set.of(plans.map(planned => Int(planned.declination))).size == 2 * 15
}
