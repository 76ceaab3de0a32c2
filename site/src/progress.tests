import test_tabs { css, open_tab }
import ./paddler { course, cross, declination, dots, open_with, rotation, weak_stage }
import ./samples { clean, logbook_of, reversed_edge, reversed_ring, sloppy_edge, sloppy_ring }

with test_tabs

test "a backward correction is drilled through north, on both sides, until it's cleared" {
  set_time_limit(120s)
  tab = open_tab("/")
  expect weak_stage(tab) == [] and dots(tab, 3) == (0, 0) and declination(tab) > 0
  cross(tab, correction: -1)
  expect weak_stage(tab) == ["Correction"]
  expect tab.has_text(css(".lesson"), "The next lake: a large east declination")

  tab.click("Next lake")
  expect declination(tab) >= 15 and course(tab) - declination(tab) < 0
  cross(tab)
  tab.click("Next lake")
  expect tab.has_text(css(".lesson"), "This lake: a large west declination")
  expect declination(tab) <= -15 and course(tab) - declination(tab) >= 360
  cross(tab)
  expect weak_stage(tab) == []
  expect [dots(tab, 1), dots(tab, 2), dots(tab, 3)] == [(3, 0), (3, 0), (2, 1)]
  expect tab.is_visible(test_tabs.role(:img, "Correction: 2 of 3 accurate"))
}

test "each mistake names its stage as the weak one, and says what the lake is for" {
  (made, stage, told) = each(
    (sloppy_edge, "Edge", "the narrows, where a sloppy edge"),
    (reversed_edge, "Edge", "south. Watch which way the arrow points."),
    (sloppy_ring, "Ring", "This lake: the narrows. Set the ring with care."),
    (reversed_ring, "Ring", "south. Watch which way the ring’s N points."),
  )
  tab = open_with(logbook_of([made]))
  expect weak_stage(tab) == [stage] and tab.has_text(css(".lesson"), told)
}

test "the dots are her last eight crossings, oldest first" {
  (hit, miss) = (clean, sloppy_ring)
  tab = open_with(logbook_of([miss, miss, hit, miss, hit, hit, hit, hit, hit, hit]))
  expect [dots(tab, 1), dots(tab, 2), dots(tab, 3)] == [(8, 0), (7, 1), (8, 0)]
  expect tab.count(css(".stages li:nth-child(2) .miss:nth-child(2)")) == 1
  expect weak_stage(tab) == []
}

test "a reversed compass is remembered after a reload" {
  tab = open_tab("/")
  cross(tab, edge: 180)
  tab.reload()
  expect weak_stage(tab) == ["Edge"] and 135 <= course(tab) <= 225
  expect 150 <= (rotation(tab, ".plate") - course(tab)).abs() <= 210
}
