// When a crossing is saved, and what happens if the browser has no room for it.
import test_tabs { css, open_tab, wait }
import ./bearing
import ./paddler { course, cross, open_party, open_with, read_party, rotation, saved_party }
import ./paddler { set_off }
import ./samples { attempt, checking, clean_on, logbook_of }

with test_tabs

test "a crossing is saved as she worked it, and practice saves nothing" {
  tab = open_tab("/")
  needle = bearing.Needle.of(rotation(tab, ".needle")) else panic("it's far from north")
  cross(tab, edge: 7, ring_north: -3, correction: -1)
  (line, declination) = (course(tab), paddler.declination(tab))
  first_try = saved_party(tab).whose_turn().book
  expect first_try.entries.map(entry => entry.attempt) == [
    attempt(line, line + 7, line + 10, line + 10 + declination, declination: 13, needle: needle),
  ]

  tab.click("Try it again")
  cross(tab)
  expect saved_party(tab).whose_turn().book == first_try
}

test "a full logbook that was saved earlier takes another crossing" {
  before = logbook_of(List.filled_by(100, n => clean_on(n)))
  tab = open_with(before)
  cross(tab)
  after = saved_party(tab).whose_turn().book
  expect after.entries[..99] == before.entries[1..] and after.forgotten == 1
  expect after.entries.size == 100 and after.entries[99].attempt.course.degrees == course(tab)
}

test "a crossing is kept if she reloads while the canoe is on its way" {
  tab = open_tab("/")
  set_off(tab)
  wait(700ms)
  tab.reload()
  expect tab.count(css(".hit")) + tab.count(css(".miss")) == 3
}

test "once she has pressed Paddle, the crossing is saved once, whenever and however she leaves" {
  set_time_limit(120s)
  kind = each("unaided", "helped", "practice")
  tab = open_tab("/")
  tab.set_frame_rate(10)
  if kind == "helped" { tab.click("Show me") }
  if kind == "practice" {
    for button in ["The edge is set", "The ring is set"] { tab.click(button) }
    paddler.paddle(tab)
    tab.click("Try it again")
    tab.store(:local, "party", none)
  }

  for button in ["The edge is set", "The ring is set"] { tab.click(button) }
  plate = rotation(tab, ".plate")
  tab.click("Paddle")

  // The camera is pulling back, the canoe is moving, or it has landed.
  wait(each(0ms, 700ms, 8s))
  match each("reload", "close", "hide", "hide and return") {
    "reload" => tab.reload()
    "close" => tab.close()
    "hide" => tab.hide()
    else => {
      tab.hide()
      tab.show()
    }
  }

  wait(8s)
  later = test_tabs.open_blank_tab()
  if kind == "practice" {
    expect later.stored(:local, "party") is none
  } else {
    entries = saved_party(later).whose_turn().book.entries
    expect entries.map(entry => Int(entry.attempt.plate.degrees)) == [plate]
    expect entries[0].attempt.had_help() == (kind == "helped")
  }
}

test "she still gets her marks when the browser can't save them" {
  tab = open_tab("/")
  tab.set_storage_full(true)
  cross(tab)
  expect tab.is_visible("You found the portage") and tab.stored(:local, "party") is none
}

test "a checkout goes on when the browser can't save it" {
  set_time_limit(120s)
  tab = open_party(party: checking(3))
  tab.set_storage_full(true)
  for _ in 0..2 {
    cross(tab)
    tab.click("Next lake")
  }

  expect read_party(tab)[0] == "Bow | 5 | None | Ready"
}
