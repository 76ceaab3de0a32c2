// What the page does when what's saved is damaged, and starting afresh.
import json
import test_tabs { css, open_blank_tab, open_tab }
import ./logbook { Entry }
import ./paddler { cross, dots, open_party, read_party, set_off, whose_turn }
import ./party { Party }
import ./samples { logbook_of, party_of, sloppy_edge }

with test_tabs

const warning = "What’s saved here is damaged"

test "if what's saved is damaged, the page says so before it starts afresh" {
  (key, text) =
    each(("logbook", `{"entries": [{"lake": 7}]}`), ("party", `{"paddl`), ("party", `{}`))
  tab = open_blank_tab()
  tab.store(:local, "logbook", json.encode(logbook_of([sloppy_edge])))
  tab.store(:local, key, text)
  tab.visit("/")
  for _ in 0..3 { tab.press("escape") }
  expect tab.is_visible(warning) and tab.stored(:local, key) == text
  tab.click("Start afresh")
  expect tab.has_text(css(".lesson"), "This lake: open water") and not tab.is_visible(warning)
  tab.reload()
  expect dots(tab, 1) == (0, 0)
    and tab.is_visible("The edge is set")
    and not tab.is_visible(warning)
}

test "starting afresh unlocks every tab, even with no logbook from before there were parties" {
  set_time_limit(120s)
  whole = json.encode(party_of(["Bow", "Stern"]))
  tab = open_blank_tab()
  tab.store(:local, "party", each<Str>("junk", "", whole[..whole.size - 1]))
  tab.visit("/")
  tabs = [tab, open_tab("/")]
  expect tabs.all(it => it.is_visible(warning))
  tab.click("Start afresh")
  for either in tabs {
    expect not either.is_visible(warning)
    expect read_party(either) == ["Paddler 1 | 0 | None | Not checked"]
  }

  cross(tab)
  tab.reload()
  expect not tab.is_visible(warning) and read_party(tab) == ["Paddler 1 | 1 | None | Not checked"]
}

type Saved = nothing | whole | cut_short(u8) | missing_a_byte(u8) | other(Text)

fn text_of(saved: Saved, whole: Str) -> Text? {
  match saved {
    :nothing => none
    :whole => whole
    :cut_short(at) => whole[..at % whole.size]
    :missing_a_byte(at) => whole[..at % whole.size] + whole[at % whole.size + 1..]
    :other(text) => text
  }
}

test "whatever text was saved, the page opens it or can be started afresh" (
  drawn: Saved,
  earlier: Saved,
  is_full: Bool,
) {
  set_time_limit(120s)
  tab = open_blank_tab()
  book = logbook_of([sloppy_edge])
  tab.store(:local, "party", text_of(drawn, json.encode(party_of(["Bow", "Stern"]))))
  tab.store(:local, "logbook", text_of(earlier, json.encode(book)))
  tab.set_storage_full(is_full)
  tab.visit("/")
  if tab.is_visible(warning) {
    tab.click("Start afresh")
    expect whose_turn(tab) == "Paddler 1’s turn" and tab.count(css(".hit, .miss")) == 0
  }

  tab.click("The edge is set")
  expect not tab.is_visible(warning) and tab.is_visible("The ring is set")
  tab.reload()
  expect is_full or not tab.is_visible(warning)
}

test "whatever crossings were saved, the page opens them" (entries: List<Entry>) {
  set_time_limit(120s)
  var kept = party_of(["Bow"])
  kept.begin_checkout(kept.whose_turn(), 0)
  for entry in entries { kept.record(kept.next_assignment(), entry) }
  tab = open_party(party: kept)
  expect not tab.is_visible(warning) and tab.is_visible("The edge is set")
  expect tab.count(css(".hit, .miss")) == 3 * min(entries.size, 8)
}

test "a tab that slept through starting afresh can't wipe the new party by doing it again" {
  tab = open_blank_tab()
  tab.store(:local, "party", "junk")
  tab.visit("/")
  tab.store(
    :local,
    "party",
    json.encode(Party(logbook_of([sloppy_edge]), first_id: 7)),
    is_heard: false,
  )
  tab.click("Start afresh")
  expect not tab.is_visible(warning) and read_party(tab) == ["Paddler 1 | 1 | Edge | Not checked"]
  cross(tab)
  expect read_party(tab) == ["Paddler 1 | 2 | Edge | Not checked"]
}

test "she can start afresh when the browser has no room to save" {
  tab = open_blank_tab()
  tab.store(:local, "party", "")
  tab.set_storage_full(true)
  tab.visit("/")
  tab.click("Start afresh")
  expect not tab.is_visible(warning) and whose_turn(tab) == "Paddler 1’s turn"
}

test "a canoe that lands after the damage doesn't save over it" {
  tab = open_tab("/")
  set_off(tab)
  tab.store(:local, "party", "?")
  test_tabs.wait(8s)
  expect tab.is_visible(warning) and tab.stored(:local, "party") == "?"
}

test "saved text that breaks the party's rules can't be read" {
  party = party_of(["Bow", "Stern"])
  text = json.encode(party)
  expect json.try_decode<Party>(text) == party
  (good, bad) = each(
    (`"turn":0`, `"turn":2`),
    (`"id":2`, `"id":1`),
    (`"next_id":3`, `"next_id":2`),
    ("Stern", ""),
  )
  expect json.try_decode<Party>(text.replace(good, bad)) is none
}
