import test_tabs { css, open_tab, wait }
import ./paddler { cross, declination, lay_edge, turn_ring }
import ./session { Seeds }

with test_tabs
with Seeds = paddler.known_lake

const tag = ".island-name text"

test "the map names the island that she's aground on, clear of the canoe, however small it is" {
  set_time_limit(120s)
  (edge, name, is_printed) = each((-10, "Cedar", false), (-160, "Gull", false), (10, "Flint", true))
  tab = open_tab("/")
  tab.set_reduced_motion(true)
  tab.resize(844, 390)
  printed = tab.texts(css(".place-name"))
  expect printed.has("{name} I.") == is_printed
  cross(tab, edge: edge)
  expect tab.is_visible("Aground on {name} Island") and tab.texts(css(tag)) == ["{name} Island"]
  expect tab.texts(css(".place-name")) == printed.filter(label => label != "{name} I.")

  (writing, card) = (tab.bounding_box(css(tag)), tab.bounding_box(css(".island-name rect")))
  expect card.x < writing.x and writing.x + writing.width < card.x + card.width
  for part in [".canoe", ".landing", ".sign"] {
    expect not card.overlaps(tab.bounding_box(css(part)))
  }

  // Its line ends on the island that the canoe has touched.
  dot = tab.bounding_box(css(".island-name circle"))
  ring = tab.bounding_box(css(".landing"))
  expect tab.bounding_boxes(css(".island")).any(land => land.overlaps(dot) and land.overlaps(ring))

  tab.click("Try it again")
  expect tab.count(css(tag)) == 0 and tab.texts(css(".place-name")) == printed
}

test "no island is picked out before the canoe lands, or if it reaches the mainland" {
  (edge, tags) = each((10, 1), (60, 0))
  tab = open_tab("/")
  printed = tab.texts(css(".place-name"))
  lay_edge(tab, off_by: edge)
  turn_ring(tab)
  paddler.add(tab, -declination(tab))
  tab.click("Paddle")
  expect tab.count(css(tag)) == 0 and tab.texts(css(".place-name")) == printed
  wait(8s)
  expect tab.is_visible("Next lake") and tab.count(css(tag)) == tags
}
