// Trying a bearing again. Carrying on and "Show me" have files of their own.
import test_tabs { css, open_tab }
import ./paddler { course, cross, position, set_off, start }

with test_tabs

test "a second try is on the same lake, and doesn't change her record" {
  tab = open_tab("/")
  first_course = course(tab)
  cross(tab, ring_north: 180)
  tab.click("Try it again")
  expect course(tab) == first_course
  cross(tab)
  expect tab.is_visible("You found the portage") and tab.is_visible("Practice:")
  expect tab.count(css(".hit")) == 2 and tab.count(css(".miss")) == 1
  tab.click("Next lake")
  expect not tab.is_visible("Practice:")
}

test "on a second try, the canoe sets out from the start again" {
  tab = open_tab("/")
  cross(tab)
  tab.click("Try it again")
  set_off(tab)
  expect position(tab, ".canoe") == start(tab)
}
