import test_tabs { css, open_tab }

with test_tabs

test "the map shows a lake with islands, a portage and its declination" {
  tab = open_tab("/")
  expect tab.count(css(".island")) >= 12
  expect tab.is_visible("Portage")
  expect tab.has_text(css(".stated"), "°")
}
