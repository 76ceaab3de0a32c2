import test_tabs { css, open_tab }
import ./paddler { add, course, declination, label, lay_edge, rotation, turn_ring }

with test_tabs

test "the map's diagram and the needle lean the way that the map says" {
  tab = open_tab("/")
  expect tab.count(css(".island")) >= 12 and tab.is_visible("Portage")
  expect rotation(tab, ".magnetic-north") == declination(tab)
  expect rotation(tab, ".needle") == declination(tab)
}

test "the correction starts from her own reading, and Back takes it off again" {
  tab = open_tab("/")
  lay_edge(tab, off_by: 7)
  turn_ring(tab)
  add(tab, -12)
  stated = tab.texts(css(".stated"))[0]
  expect tab.texts(css(".figures dd")) == [label(course(tab) + 7), stated, label(course(tab) - 5)]
  tab.click("Back")
  expect tab.texts(css(".figures dd")) == [label(course(tab) + 7)]
}

test "a double click finishes only one stage" {
  tab = open_tab("/")
  tab.double_click("The edge is set")
  expect tab.texts(css("[aria-current=step]")) == ["Ring"]
}
