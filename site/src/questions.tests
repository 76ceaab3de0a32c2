// Questions that are left open while another tab goes on.
import json
import test_tabs { BrowserTab, css, open_tab }
import ./paddler { cross, give_turn, open_party, read_party, rename, saved_party, whose_turn }
import ./samples { checking, party_of }

with test_tabs

fn do_lakes_right(tab: BrowserTab, count: Int) {
  for _ in 0..count {
    cross(tab)
    tab.click("Next lake")
  }
}

fn read_refusal(tab: BrowserTab) -> List<Text> {
  said = tab.texts(css(".outdated :is(h2, p)"))
  if not said.is_empty() { tab.click("OK") }
  said
}

const has_begun: List<Text> = [
  "Nothing was changed",
  "Bow has begun a checkout since that question was asked.",
]

test "a Begin question that was left open doesn't wipe a checkout that she has begun since" {
  set_time_limit(180s)
  (done, standing) = each((4, "Checking, 4 of 5"), (5, "Ready"))
  (tab, other) = (open_party(), open_tab("/"))
  other.set_frame_rate(10)
  tab.click("Begin a checkout")
  paddler.begin_checkout(other)
  do_lakes_right(other, done)
  tab.click("Begin")
  said = read_refusal(tab)
  for _ in 0..2 {
    expect read_party(tab)[0] == "Bow | {done} | None | {standing}"
    tab.reload()
  }

  expect said == has_begun
}

test "a Give up question that was left open ends only the checkout that it asked about" {
  set_time_limit(180s)
  begins_again = each(true, false)
  (tab, other) = (open_party(), open_tab("/"))
  other.set_frame_rate(10)
  paddler.begin_checkout(tab)
  tab.click("Give up")
  if begins_again {
    for button in ["Give up", "Give it up"] { other.click(button) }
    paddler.begin_checkout(other)
  }

  do_lakes_right(other, 2)
  tab.click("Give it up")
  said = read_refusal(tab)
  expect read_party(tab)[0]
    == "Bow | 2 | None | {if begins_again { "Checking, 2 of 5" } else { "Not yet" }}"
  expect said == if begins_again { has_begun } else { [] }
}

test "no question takes a checkout or a Ready that came after it, even in a tab that slept" {
  set_time_limit(180s)
  presses = each<List<Text>>(
    ["Give up", "Give it up"],
    ["Logbook", "Clear the logbook", "Clear it"],
    ["Party", "Remove Bow", "Remove"],
  )
  has_passed = each(false, true)
  var later = checking(if has_passed { 5 } else { 4 })
  if not has_passed { later.begin_checkout(later.whose_turn(), 1) }
  tab = open_party(party: checking(4))
  for button in presses[..presses.size - 1] { tab.click(button) }
  tab.store(:local, "party", json.encode(later), is_heard: each(true, false))
  tab.click(presses[presses.size - 1])
  expect saved_party(tab) == later
  expect read_refusal(tab)
    == if has_passed {
      ["Nothing was changed", "Bow has become “Ready” since that question was asked."]
    } else {
      has_begun
    }

  expect tab.is_visible("Checkout: lake 1 of 5") != has_passed
}

test "a Begin question still means her once she's renamed, and another has the turn" {
  (tab, other) = (open_party(), open_tab("/"))
  tab.click("Begin a checkout")
  other.click("Party")
  rename(other, "Bow", "Helm")
  other.click("Take the turn, Stern")
  tab.click("Begin")
  expect read_refusal(tab) == []
  expect read_party(tab) == ["Helm | 0 | None | Checking, 0 of 5", "Stern | 0 | None | Not checked"]
  expect whose_turn(tab) == "Stern’s turn" and tab.is_visible("Show me")
}

test "a Begin question about a paddler who has been removed does nothing, and says nothing" {
  (tab, other) = (open_party(), open_tab("/"))
  tab.click("Begin a checkout")
  for button in ["Party", "Remove Bow", "Remove"] { other.click(button) }
  tab.click("Begin")
  expect read_refusal(tab) == []
  expect read_party(tab) == ["Stern | 0 | None | Not checked"] and tab.is_visible("Show me")
}

test "a question is outdated by a new checkout, even once an older page has dropped her counts" {
  (tab, other) = (open_party(), open_tab("/"))
  tab.click("Begin a checkout")
  paddler.begin_checkout(other)
  var text = tab.stored(:local, "party") else panic("the checkout was saved")
  for count in [`,"checkouts_begun":1`, `,"checkouts_begun":0`, `,"times_cleared":0`] {
    text = text.replace(count, "")
  }

  expect not text.contains("checkouts_begun") and not text.contains("times_cleared")
  tab.store(:local, "party", text)
  tab.click("Begin")
  expect tab.texts(css(".outdated :is(h2, p)")) == has_begun
  tab.press("escape")
  expect read_refusal(tab) == [] and read_party(tab)[0] == "Bow | 0 | None | Checking, 0 of 5"
}

test "a question is outdated by a checkout that she has begun since, even if that's been cleared" {
  var party = party_of(["Bow"])
  first = copy party.whose_turn()
  party.begin_checkout(first, 0)
  second = copy party.whose_turn()
  party.clear_logbook(second)
  expect party.begin_checkout(first, 0) fails Outdated.has_begun
  expect party.begin_checkout(second, 0) succeeds
}

test "the logbook that's cleared is the one that she was asked about" {
  set_time_limit(120s)
  tabs = [open_party(), open_tab("/")]
  for name in ["Stern", "Bow"] {
    give_turn(tabs[0], name)
    cross(tabs[0])
  }

  for button in ["Logbook", "Clear the logbook"] { tabs[0].click(button) }
  give_turn(tabs[1], "Stern")
  tabs[0].click("Clear it")
  expect read_party(tabs[1]) == ["Bow | 0 | None | Not checked", "Stern | 1 | None | Not checked"]
}
