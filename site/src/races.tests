// What becomes of a crossing when several windows save at once.
import json
import test_tabs { BrowserTab, open_tab, wait }
import ./paddler { dots, give_turn, lay_edge, open_party, read_party, saved_party, set_off }
import ./paddler { whose_turn }
import ./party { Assignment, Party }
import ./samples { clean, clean_on, landed, party_of }

with test_tabs

test "two tabs that land together both get into the logbook" {
  tabs = [open_tab("/"), open_tab("/")]
  for tab in tabs { set_off(tab) }
  test_tabs.wait(8s)
  for tab in tabs { expect dots(tab, 3) == (0, 2) }
}

test "a change of turn in one tab lands the canoes in all of them, for the paddler who sent them" {
  tabs = [open_party(), open_tab("/"), open_tab("/")]
  for tab in tabs[..2] { set_off(tab) }
  lay_edge(tabs[2])
  give_turn(tabs[0], "Stern")
  wait(8s)
  for tab in tabs {
    expect whose_turn(tab) == "Stern’s turn" and tab.is_visible("The edge is set")
    lines = read_party(tab)
    expect lines[0].starts_with("Bow | 2 |") and lines[1].starts_with("Stern | 0 |")
  }
}

// Bow has this many crossings, and one more that a change of turn has just landed in this tab.
fn land_by_change_of_turn(crossings: Int) -> (BrowserTab, Party) {
  var before = party_of(["Bow", "Stern"])
  for _ in 0..crossings { before.record(before.next_assignment(), landed(clean)) }

  tab = open_party(party: before)
  set_off(tab)
  before.give_turn(2)
  tab.store(:local, "party", json.encode(before))
  (tab, before)
}

test "a crossing is logged once, even if other windows save before they've heard of it" {
  set_time_limit(120s)
  crossings = each(0, 100)
  var (tab, elsewhere) = land_by_change_of_turn(crossings)
  own = saved_party(tab).paddlers[0].book.latest(1)[0]
  for rival in 1..=3 {
    if rival > 1 or each(false, true) {
      bows = Assignment { paddler: 1, lesson: :open_water, leg: none }
      elsewhere.record(bows, landed(clean_on(rival)))
    }

    tab.store(:local, "party", json.encode(elsewhere))
    var expected = copy elsewhere
    expected.record(Assignment { paddler: 1, lesson: :open_water, leg: none }, own)
    expect saved_party(tab) == expected
  }
}

test "a crossing that has gone for a reason doesn't come back" {
  set_time_limit(120s)
  (tab, _) = land_by_change_of_turn(0)
  var elsewhere = saved_party(tab)
  bow = copy elsewhere.paddlers[0]
  match each("cleared", "removed", "pushed out", "replaced later") {
    "cleared" => elsewhere.clear_logbook(bow)
    "removed" => elsewhere.remove(bow)
    "pushed out" => {
      elsewhere.give_turn(1)
      for _ in 0..100 { elsewhere.record(elsewhere.next_assignment(), landed(clean)) }
    }
    else => {
      wait(11s)
      elsewhere = party_of(["Bow"])
    }
  }

  tab.store(:local, "party", json.encode(elsewhere))
  expect saved_party(tab) == elsewhere
}
