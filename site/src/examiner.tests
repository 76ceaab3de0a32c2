import json
import test_tabs { BrowserTab, css, open_tab, wait }
import ./lesson { Lesson }
import ./paddler { add, begin_checkout, course, cross, declination, give_turn, lay_edge }
import ./paddler { open_party, read_party, rotation, saved_party, set_off, turn_ring, verdicts }
import ./samples { checking, clean, landed }

with test_tabs

const five_kinds: List<Lesson> = [:narrows, :about_face, :upside_down, :far_east, :far_west]

// The page doesn't say what a checkout's lake is for, so this reads what's saved, and checks the
// map.
fn kind_of_lake(tab: BrowserTab) -> Lesson {
  kind = saved_party(tab).next_assignment().lesson
  (line, gap) = (course(tab), declination(tab))
  plate = rotation(tab, ".plate")
  reading = plate - rotation(tab, ".ring")
  match kind {
    :about_face => expect 135 <= line <= 225 and 150 <= (plate - line).floor_mod(360) <= 210
    :upside_down => expect 135 <= line <= 225 and 150 <= (reading - line).floor_mod(360) <= 210
    :far_east => expect gap >= 15 and line - gap < 0
    :far_west => expect gap <= -15 and line - gap >= 360
    else => expect paddler.start(tab).distance_to(paddler.portage(tab)) > 550.0
  }

  kind
}

fn has_hints(tab: BrowserTab) -> Bool {
  page = tab.texts(css("main"))[0]
  [
    "Show me", "toward the portage", "N points", "subtract east", "narrows", "to the south",
    "through north", "open water",
  ].any(hint => page.contains(hint))
}

fn result(tab: BrowserTab) -> List<Text> { tab.texts(css(".examiner .badge, .finding")) }

test "with one Sloppy mark in five lakes of each kind, and no hints, she's ready" {
  set_time_limit(180s)
  tab = open_party()
  expect has_hints(tab)
  begin_checkout(tab)
  var kinds = List<Lesson>()
  for number in 1..=5 {
    if number > 1 {
      expect not has_hints(tab) and not tab.is_visible("Try it again")
      tab.click("Next lake")
    }

    expect tab.is_visible("Checkout: lake {number} of 5") and not has_hints(tab)
    expect tab.count(css(".legs .is-done")) == number - 1
    kinds.push(kind_of_lake(tab))
    lay_edge(tab, off_by: if number == 2 { 3 } else { 0 })
    expect not has_hints(tab) and not tab.is_disabled("Back")
    turn_ring(tab)
    expect not has_hints(tab) and tab.count(css(".figures dd")) == 3
    add(tab, -declination(tab))
    paddler.paddle(tab)
  }

  expect five_kinds.all(kind => kinds.has(kind))
  expect result(tab) == ["Ready", "You found all five portages, with no hints."]
  expect read_party(tab) == ["Bow | 5 | None | Ready", "Stern | 0 | None | Not checked"]
  expect tab.count(css(".hit")) == 14 and tab.count(css(".miss")) == 1
  tab.click("Logbook")
  expect tab.texts(css("tbody .badge")) == List.filled(5, "Checkout")
  expect tab.is_visible("Out of 5 crossings, 5 found the portage, and 4 had every stage right.")
}

test "a second Sloppy mark ends it, and a second try changes nothing" {
  set_time_limit(180s)
  tab = open_party()
  begin_checkout(tab)
  for edge in [0, 3, 0] {
    cross(tab, edge: edge)
    tab.click("Next lake")
  }

  cross(tab, ring_north: 3)
  expect tab.has_text(css("h2"), "You found it")
  expect result(tab) == ["Not yet", "It ended on lake 4, with a second Sloppy mark."]
  ended = saved_party(tab)
  tab.click("Try it again")
  expect has_hints(tab)
  cross(tab)
  expect saved_party(tab) == ended and read_party(tab)[0] == "Bow | 4 | Ring | Not yet"
  tab.click("Next lake")
  expect tab.has_text(css(".lesson"), "This lake: the narrows")
  expect tab.is_visible("Show me") and tab.is_visible("toward the portage")
}

test "always subtracting ends it on the first lake with a west declination" {
  set_time_limit(180s)
  tab = open_party()
  begin_checkout(tab)
  var number = 1
  while declination(tab) > 0 {
    cross(tab)
    tab.click("Next lake")
    number += 1
  }

  cross(tab, correction: -1)
  expect verdicts(tab) == ["Accurate", "Accurate", "Backward"]
  expect result(tab)
    == ["Not yet", "It ended on lake {number}, where your correction was marked “Backward”."]
  tab.click("Next lake")
  expect declination(tab) <= -15 and tab.has_text(css(".lesson"), "a large west declination")
}

test "running aground ends it, even with only one Sloppy mark" {
  set_time_limit(180s)
  tab = open_party()
  give_turn(tab, "Stern")
  begin_checkout(tab)
  var number = 1
  while kind_of_lake(tab) != :narrows {
    cross(tab)
    tab.click("Next lake")
    number += 1
  }

  cross(tab, edge: 8)
  expect verdicts(tab) == ["Sloppy", "Accurate", "Accurate"] and tab.has_text(css("h2"), "Aground")
  expect result(tab) == ["Not yet", "It ended on lake {number}, where you missed the portage."]
  expect read_party(tab) == ["Bow | 0 | None | Not checked", "Stern | {number} | Edge | Not yet"]
}

test "a reload lands her canoe, and neither that nor another's turn does more than pause it" {
  set_time_limit(180s)
  is_corrected = each(true, false)
  tab = open_party()
  begin_checkout(tab)
  var kinds: List<Lesson> = [kind_of_lake(tab)]
  for _ in 0..2 {
    cross(tab)
    tab.click("Next lake")
    kinds.push(kind_of_lake(tab))
  }

  lay_edge(tab)
  turn_ring(tab)
  if is_corrected { add(tab, -declination(tab)) }
  tab.click("Paddle")
  wait(700ms)
  expect tab.is_disabled("Give up")
  tab.reload()
  if not is_corrected {
    expect read_party(tab)[0] == "Bow | 3 | Correction | Not yet"
    expect result(tab)[1] == "It ended on lake 3, where your correction was marked “Skipped”."
    return
  }

  expect read_party(tab)[0] == "Bow | 3 | None | Checking, 3 of 5"
  paused = (kind_of_lake(tab), paddler.start(tab))
  give_turn(tab, "Stern")
  expect tab.is_visible("Show me")
  cross(tab)
  give_turn(tab, "Bow")
  expect kind_of_lake(tab) == paused.0 and paddler.start(tab) != paused.1
  for number in 4..=5 {
    expect tab.is_visible("Checkout: lake {number} of 5") and not has_hints(tab)
    kinds.push(kind_of_lake(tab))
    cross(tab)
    tab.click("Next lake")
  }

  expect five_kinds.all(kind => kinds.has(kind))
  expect read_party(tab) == ["Bow | 5 | None | Ready", "Stern | 1 | None | Not checked"]
}

test "her standing outlasts her drills, until she begins again or clears her logbook" {
  set_time_limit(120s)
  tab = open_party(party: checking(5))
  cross(tab, edge: 180)
  expect read_party(tab)[0] == "Bow | 6 | Edge | Ready"
  tab.click("Logbook")
  expect tab.count(css("tbody .badge")) == 5
  var later = saved_party(tab)
  for _ in 0..100 { later.record(later.next_assignment(), landed(clean)) }

  tab.store(:local, "party", json.encode(later))
  tab.reload()
  expect read_party(tab)[0] == "Bow | 106 | None | Ready"

  tab.click("Begin a checkout")
  expect tab.has_text(
    css("dialog"),
    "all five portages, and your fifteen marks must all be Accurate",
  )
  tab.click("Cancel")
  expect read_party(tab)[0] == "Bow | 106 | None | Ready"
  begin_checkout(tab)
  for button in ["Give up", "Keep going"] { tab.click(button) }
  expect read_party(tab)[0] == "Bow | 106 | None | Checking, 0 of 5"
  for button in ["Give up", "Give it up"] { tab.click(button) }
  expect read_party(tab)[0] == "Bow | 106 | None | Not yet" and tab.is_visible("Show me")
  expect result(tab) == ["Not yet", "You gave up, with 0 of 5 lakes finished."]
  for button in ["Logbook", "Clear the logbook", "Clear it", "Close"] { tab.click(button) }
  expect read_party(tab)[0] == "Bow | 0 | None | Not checked"
}

test "clearing her logbook ends a checkout, even one with no crossings yet" {
  tab = open_party(party: checking(each(0, 4)))
  for button in ["Logbook", "Clear the logbook", "Clear it", "Close"] { tab.click(button) }
  expect tab.is_visible("Show me")
  cross(tab)
  expect read_party(tab)[0] == "Bow | 1 | None | Not checked"
}

test "a checkout can't begin under way, and takes nothing from the lake that it interrupts" {
  tab = open_party()
  set_off(tab)
  expect tab.is_disabled("Begin a checkout")
  wait(8s)
  for button in each<List<Text>>([], ["Try it again"], ["Next lake", "Show me"]) {
    tab.click(button)
  }

  begin_checkout(tab)
  wait(3s)
  cross(tab)
  expect read_party(tab)[0].ends_with("Checking, 1 of 5")
}

test "a second tab loses its hints when she begins, and can't finish the same lake again" {
  set_time_limit(120s)
  tabs = [open_party(), open_tab("/")]
  begin_checkout(tabs[0])
  for tab in tabs {
    expect not has_hints(tab)
    lay_edge(tab)
    turn_ring(tab)
    add(tab, -declination(tab))
  }

  for tab in tabs { tab.click("Paddle") }
  wait(8s)
  for tab in tabs {
    expect read_party(tab)[0] == "Bow | 2 | None | Checking, 1 of 5"
  }
}

test "the question tells a paddler who's Ready, and nobody else, that she'll lose that standing" {
  set_time_limit(120s)
  standard =
    "You’ll cross five lakes with no hints. To be Ready, you have to find all five portages, "
      + "and your fifteen marks must all be Accurate, or all but one that’s Sloppy. "
      + "It ends at the first landing that rules that out."
  tab = open_party(party: checking(5))
  tab.click("Begin a checkout")
  expect tab.texts(css("dialog p"))
    == ["You’ll no longer be “Ready” unless you pass this one. {standard}"]
  tab.click("Cancel")
  expect read_party(tab)[0] == "Bow | 5 | None | Ready"
  begin_checkout(tab)
  expect read_party(tab)[0] == "Bow | 5 | None | Checking, 0 of 5"
  give_turn(tab, "Stern")
  tab.click("Begin a checkout")
  expect tab.texts(css("dialog p")) == [standard]
}

test "the checkout's card comes first on a checkout's lake, and last again for practice" {
  set_time_limit(120s)
  (first, last) = (css(".panel > .examiner:first-child"), css(".panel > .examiner:last-child"))
  tab = open_party()
  expect tab.is_visible(last) and not tab.is_visible(first)
  begin_checkout(tab)
  expect tab.is_visible(first) and not tab.is_visible(last)
  cross(tab, edge: 180)
  expect tab.is_visible(first) and result(tab)[0] == "Not yet"

  tab.click("Try it again")
  expect tab.is_visible(last) and tab.is_visible("Show me")
  expect tab.is_visible("Practice: you’ve seen an answer, so this try won’t go in your logbook.")
  cross(tab, edge: 180)
  tab.click("Carry on from here")
  expect tab.is_visible(last) and tab.is_visible("Practice: carrying on won’t go in your logbook.")
  expect read_party(tab)[0] == "Bow | 1 | Edge | Not yet"
}
