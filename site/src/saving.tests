// What becomes of the party when what's saved is damaged, or two windows save at once.
import json
import test_tabs { BrowserTab, css, open_blank_tab, open_tab, wait }
import ./logbook { Entry }
import ./paddler { cross, open_party, read_party, saved_party, set_off, whose_turn }
import ./party { Assignment, Party }
import ./samples { clean, clean_on, landed, logbook_of, party_of, sloppy_edge }

with test_tabs

const damage = "What’s saved here is damaged"

test "starting afresh unlocks every tab, even with no logbook from before there were parties" {
  set_time_limit(120s)
  whole = json.encode(party_of(["Bow", "Stern"]))
  tab = open_blank_tab()
  tab.store(:local, "party", each<Str>("junk", "", whole[..whole.size - 1]))
  tab.visit("/")
  tabs = [tab, open_tab("/")]
  expect tabs.all(it => it.is_visible(damage))
  tab.click("Start afresh")
  for either in tabs {
    expect not either.is_visible(damage)
    expect read_party(either) == ["Paddler 1 | 0 | None | Not checked"]
  }

  cross(tab)
  tab.reload()
  expect not tab.is_visible(damage) and read_party(tab) == ["Paddler 1 | 1 | None | Not checked"]
}

type Saved = nothing | whole | cut_short(u8) | missing_a_byte(u8) | other(Text)

fn text_of(saved: Saved, whole: Str) -> Text? {
  match saved {
    :nothing => none
    :whole => whole
    :cut_short(at) => whole[..at % whole.size]
    :missing_a_byte(at) => whole[..at % whole.size] + whole[at % whole.size + 1..]
    :other(text) => text
  }
}

test "whatever text was saved, the page opens it or can be started afresh" (
  drawn: Saved,
  earlier: Saved,
  is_full: Bool,
) {
  set_time_limit(120s)
  tab = open_blank_tab()
  book = logbook_of([sloppy_edge])
  tab.store(:local, "party", text_of(drawn, json.encode(party_of(["Bow", "Stern"]))))
  tab.store(:local, "logbook", text_of(earlier, json.encode(book)))
  tab.set_storage_full(is_full)
  tab.visit("/")
  if tab.is_visible(damage) {
    tab.click("Start afresh")
    expect whose_turn(tab) == "Paddler 1’s turn" and tab.count(css(".hit, .miss")) == 0
  }

  tab.click("The edge is set")
  expect not tab.is_visible(damage) and tab.is_visible("The ring is set")
  tab.reload()
  expect is_full or not tab.is_visible(damage)
}

test "whatever crossings were saved, the page opens them" (entries: List<Entry>) {
  set_time_limit(120s)
  var kept = party_of(["Bow"])
  kept.begin_checkout(kept.whose_turn(), 0)
  for entry in entries { kept.record(kept.next_assignment(), entry) }
  tab = open_party(party: kept)
  expect not tab.is_visible(damage) and tab.is_visible("The edge is set")
  expect tab.count(css(".hit, .miss")) == 3 * min(entries.size, 8)
}

test "a tab that slept through starting afresh can't wipe the new party by doing it again" {
  tab = open_blank_tab()
  tab.store(:local, "party", "junk")
  tab.visit("/")
  tab.store(
    :local,
    "party",
    json.encode(Party(logbook_of([sloppy_edge]), first_id: 7)),
    is_heard: false,
  )
  tab.click("Start afresh")
  expect not tab.is_visible(damage) and read_party(tab) == ["Paddler 1 | 1 | Edge | Not checked"]
  cross(tab)
  expect read_party(tab) == ["Paddler 1 | 2 | Edge | Not checked"]
}

test "she can start afresh when the browser has no room to save" {
  tab = open_blank_tab()
  tab.store(:local, "party", "")
  tab.set_storage_full(true)
  tab.visit("/")
  tab.click("Start afresh")
  expect not tab.is_visible(damage) and whose_turn(tab) == "Paddler 1’s turn"
}

// Bow has this many crossings, and one more that a change of turn has just landed in this tab.
fn land_by_change_of_turn(crossings: Int) -> (BrowserTab, Party) {
  var before = party_of(["Bow", "Stern"])
  for _ in 0..crossings { before.record(before.next_assignment(), landed(clean)) }

  tab = open_party(party: before)
  set_off(tab)
  before.give_turn(2)
  tab.store(:local, "party", json.encode(before))
  (tab, before)
}

test "a crossing is logged once, even if other windows save before they've heard of it" {
  set_time_limit(120s)
  crossings = each(0, 100)
  var (tab, elsewhere) = land_by_change_of_turn(crossings)
  own = saved_party(tab).paddlers[0].book.latest(1)[0]
  for rival in 1..=3 {
    if rival > 1 or each(false, true) {
      bows = Assignment { paddler: 1, lesson: :open_water, leg: none }
      elsewhere.record(bows, landed(clean_on(rival)))
    }

    tab.store(:local, "party", json.encode(elsewhere))
    var expected = copy elsewhere
    expected.record(Assignment { paddler: 1, lesson: :open_water, leg: none }, own)
    expect saved_party(tab) == expected
  }
}

test "a crossing that has gone for a reason doesn't come back" {
  set_time_limit(120s)
  (tab, _) = land_by_change_of_turn(0)
  var elsewhere = saved_party(tab)
  bow = copy elsewhere.paddlers[0]
  match each("cleared", "removed", "pushed out", "replaced later") {
    "cleared" => elsewhere.clear_logbook(bow)
    "removed" => elsewhere.remove(bow)
    "pushed out" => {
      elsewhere.give_turn(1)
      for _ in 0..100 { elsewhere.record(elsewhere.next_assignment(), landed(clean)) }
    }
    else => {
      wait(11s)
      elsewhere = party_of(["Bow"])
    }
  }

  tab.store(:local, "party", json.encode(elsewhere))
  expect saved_party(tab) == elsewhere
}
