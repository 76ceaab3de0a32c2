// What becomes of the party when what's saved is damaged.
import json
import test_tabs { BrowserTab, open_blank_tab, open_tab }
import ./paddler { cross, read_party }
import ./samples { party_of }

with test_tabs

const damage = "What’s saved here is damaged"

test "starting afresh unlocks every tab, even with no logbook from before there were parties" {
  set_time_limit(120s)
  whole = json.encode(party_of(["Bow", "Stern"]))
  tab = open_blank_tab()
  tab.store(:local, "party", each<Str>("junk", "", whole[..whole.size - 1]))
  tab.visit("/")
  tabs = [tab, open_tab("/")]
  expect tabs.all(it => it.is_visible(damage))
  tab.click("Start afresh")
  for either in tabs {
    expect not either.is_visible(damage)
    expect read_party(either) == ["Paddler 1 | 0 | None | Not checked"]
  }

  cross(tab)
  tab.reload()
  expect not tab.is_visible(damage) and read_party(tab) == ["Paddler 1 | 1 | None | Not checked"]
}
