import test_tabs { BrowserTab, css, open_blank_tab, open_tab }
import ./paddler { course, cross, declination, rotation }

with test_tabs

fn weak_stage(tab: BrowserTab) -> List<Text> {
  tab.texts(css(".stages li:has(.badge) > span:first-child"))
}

fn dots(tab: BrowserTab, row: Int) -> (Int, Int) {
  stage = ".stages li:nth-child({row})"
  (tab.count(css("{stage} .hit")), tab.count(css("{stage} .miss")))
}

test "a backward correction is drilled through north, on both sides, until it's cleared" {
  set_time_limit(120s)
  tab = open_tab("/")
  expect weak_stage(tab) == [] and dots(tab, 3) == (0, 0) and declination(tab) > 0
  cross(tab, correction: -1)
  expect weak_stage(tab) == ["Correction"]
  expect tab.has_text(css(".lesson"), "The next lake: a large east declination")

  tab.click("Next lake")
  expect declination(tab) >= 15 and course(tab) - declination(tab) < 0
  cross(tab)
  tab.click("Next lake")
  expect tab.has_text(css(".lesson"), "This lake: a large west declination")
  expect declination(tab) <= -15 and course(tab) - declination(tab) >= 360
  cross(tab)
  expect weak_stage(tab) == []
  expect [dots(tab, 1), dots(tab, 2), dots(tab, 3)] == [(3, 0), (3, 0), (2, 1)]
  expect tab.is_visible(test_tabs.role(:img, "Correction: 2 of 3 accurate"))
}

test "a reversed compass is remembered after a reload" {
  tab = open_tab("/")
  cross(tab, edge: 180)
  tab.reload()
  expect weak_stage(tab) == ["Edge"] and 135 <= course(tab) <= 225
  expect 150 <= (rotation(tab, ".plate") - course(tab)).abs() <= 210
}

test "two tabs that land together both get into the logbook" {
  tabs = [open_tab("/"), open_tab("/")]
  for tab in tabs {
    for button in ["The edge is set", "The ring is set", "Paddle"] { tab.click(button) }
  }

  test_tabs.wait(8s)
  for tab in tabs { expect dots(tab, 3) == (0, 2) }
}

test "a damaged logbook starts afresh" {
  tab = open_blank_tab()
  tab.store(:local, "logbook", `{"entries": [{"lake": 7}]}`)
  tab.visit("/")
  expect dots(tab, 1) == (0, 0) and tab.is_visible("The edge is set")
}
