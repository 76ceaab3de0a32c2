import ./marking { Attempt }
import ./samples { attempt, logbook_of }

fn after(attempts: List<Attempt>) -> Lesson { choose(logbook_of(attempts)) }

fn clean() -> Attempt { attempt(70, 70, 70, 58) }
fn sloppy_edge() -> Attempt { attempt(70, 76, 76, 64) }
fn reversed_edge() -> Attempt { attempt(70, 250, 250, 238) }
fn backward_east() -> Attempt { attempt(70, 70, 70, 82) }

test "each kind of mistake has its own lesson" {
  expect after([]) == :open_water and after([clean()]) == :open_water
  expect after([sloppy_edge()]) == :narrows
  expect after([reversed_edge()]) == :about_face
  expect after([attempt(70, 70, 76, 64)]) == :fine_ring
  expect after([attempt(70, 70, 250, 238)]) == :upside_down
  expect after([backward_east()]) == :far_east
  expect after([attempt(70, 70, 70, 58, declination: -12)]) == :far_west
}

test "the lesson goes by the stage's latest mistake" {
  expect after([sloppy_edge(), reversed_edge(), clean()]) == :about_face
  expect after([reversed_edge(), sloppy_edge()]) == :narrows
}

test "a stage that was shown is drilled as a miss, and never as reversed" {
  expect after([attempt(70, 250, 250, 238, shown: [:edge])]) == :narrows
  expect after([reversed_edge(), attempt(70, 70, 70, 58, shown: [:edge])]) == :narrows
  expect after([attempt(70, 70, 250, 238, shown: [:ring])]) == :fine_ring
  expect after(List.filled(5, attempt(70, 70, 70, 58, shown: [:correction]))) == :far_east
  expect after([attempt(70, 70, 70, 82, declination: -12, shown: [:correction])]) == :far_west
}

test "a correction is drilled on both sides before it's cleared" {
  expect after([backward_east(), clean()]) == :far_west
  expect after([backward_east(), clean(), clean()]) == :open_water
}

test "a habit outweighs one slip, and a tie goes to the fresher mistake, then the earlier stage" {
  expect stage_of(after([backward_east(), backward_east(), sloppy_edge()])) == some(:correction)
  expect stage_of(after([sloppy_edge(), backward_east()])) == some(:correction)
  expect stage_of(after([attempt(70, 76, 76, 88)])) == some(:edge)
}

test "mistakes from more than eight crossings ago don't count" {
  history = List.filled(5, backward_east()) + List.filled(6, clean())
  expect stage_of(after(history + [backward_east(), sloppy_edge()])) == some(:edge)
}

test "any lesson can be planned" (lesson: Lesson, seed: u32) {
  var rng = random.new(seed)
  planned = plan(lesson, edit rng)
  expect planned.course != planned.plate
}

test "open water runs in every direction, with every declination on both sides" {
  var rng = random.new(1)
  plans = List.filled_by(600, _ => plan(:open_water, edit rng))
  expect Set.of(plans.map(planned => planned.course.degrees / 30)).size == 12
  expect Set.of(plans.map(planned => Int(planned.declination))).size == 2 * 15
}
