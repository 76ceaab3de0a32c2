import test_tabs { open_tab, wait }
import ./paddler { add, declination, landing, lay_edge, position, rotation, start, turn_ring }
import ./paddler { verdicts }

with test_tabs

test "the canoe is seen to cross before the marks are given" {
  tab = open_tab("/")
  lay_edge(tab)
  turn_ring(tab)
  add(tab, -declination(tab))
  tab.click("Paddle")
  wait(2s)
  expect 150.0 < position(tab, ".canoe").distance_to(start(tab)) < 300.0
  expect verdicts(tab) == []
  expect rotation(tab, ".in-hand .needle") == rotation(tab, ".in-hand .ring")
}

test "with reduced motion, the canoe lands at once" {
  tab = open_tab("/")
  tab.set_reduced_motion(true)
  lay_edge(tab)
  turn_ring(tab)
  tab.click("Paddle")
  expect verdicts(tab) == ["Accurate", "Accurate", "Skipped"]
  expect position(tab, ".canoe").distance_to(landing(tab)) < 30.0
}
