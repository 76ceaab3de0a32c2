// What earlier versions of the page saved still opens, and means what it did.
import json
import test_tabs { css }
import ./paddler { cross, dots, give_turn, join, open_with, read_party, rename, whose_turn }
import ./party { Party, Refusal }
import ./samples { logbook_of, names_in, party_of, sloppy_edge }

with test_tabs

// The page wrote this text before a crossing had a needle, or stages that were shown.
const earlier_logbook =
  `{"entries":[{"lake":"Whiskey Jack Lake","attempt":{"course":{"degrees":70},`
    + `"declination":12,"plate":{"degrees":70},"reading":{"degrees":58},"steered":{"degrees":58}},`
    + `"found_portage":true,"meters_off":10}],"forgotten":0}`

test "an earlier logbook keeps its marks and its weak stage, also once it's saved again" {
  tab = test_tabs.open_blank_tab()
  tab.store(:local, "logbook", earlier_logbook)
  tab.visit("/")
  row: List<Text> = [
    "1",
    "Whiskey Jack Lake",
    "Accurate",
    "Followed the needle, −12°",
    "Skipped, +12°",
    "Portage",
  ]
  tab.click("Logbook")
  expect tab.texts(css("tbody td span")) == row and paddler.weak_stage(tab) == ["Ring"]
  tab.click("Close")
  cross(tab)
  tab.reload()
  tab.click("Logbook")
  expect tab.texts(css("tbody td span"))[6..] == row and paddler.weak_stage(tab) == ["Ring"]
}

// The page wrote this text before there were parties.
const shared_logbook =
  `{"entries":[{"lake":"Heron Lake","attempt":{"course":{"degrees":46},"declination":13,`
    + `"plate":{"degrees":46},"reading":{"degrees":46},"steered":{"degrees":33},"shown":["ring"],`
    + `"needle":70},"found_portage":true,"meters_off":10}],"forgotten":0}`

test "an earlier logbook is Paddler 1's, and stays hers when she's renamed" {
  tab = test_tabs.open_blank_tab()
  tab.store(:local, "logbook", shared_logbook)
  tab.visit("/")
  expect read_party(tab) == ["Paddler 1 | 1 | Ring | Not checked"]
    and whose_turn(tab) == "Paddler 1’s turn"
  tab.click("Party")
  expect tab.is_disabled("Remove Paddler 1")
  rename(tab, "Paddler 1", "Bow")
  tab.click("Close")
  for _ in 0..2 {
    expect read_party(tab) == ["Bow | 1 | Ring | Not checked"] and whose_turn(tab) == "Bow’s turn"
    tab.click("Logbook")
    expect tab.texts(css("tbody td span"))[2..5] == ["Accurate", "Shown, 0°", "Accurate"]
    tab.reload()
  }
}

test "the logbook from before there were parties doesn't come back once it's cleared" {
  tab = open_with(logbook_of([sloppy_edge]))
  expect dots(tab, 1) == (0, 1)
  for button in ["Logbook", "Clear the logbook", "Clear it"] { tab.click(button) }
  tab.reload()
  expect dots(tab, 1) == (0, 0)
}

test "a party that was saved with blank or alike names opens as it was, and can be put right" {
  set_time_limit(120s)
  names: List<Text> = ["Bow", "Bow\u{200b}", "\u{200b}"]
  paddlers = List.filled_by(
    3,
    at => `{"id":` + "{at + 1}" + `,"name":"` + names[at] + `","book":` + shared_logbook + `}`,
  )
  tab = test_tabs.open_blank_tab()
  tab.store(:local, "party", `{"paddlers":[` + paddlers.join(",") + `],"turn":2,"next_id":4}`)
  tab.visit("/")
  tab.set_frame_rate(10)
  expect read_party(tab) == names.map(name => "{name} | 1 | Ring | Not checked")
  for name in names {
    give_turn(tab, name)
    cross(tab)
  }

  tab.click("Party")
  join(tab, "Stern")
  rename(tab, names[1], "Duffer")
  tab.reload()
  expect read_party(tab) == [
    "Bow | 2 | Ring | Not checked",
    "Duffer | 2 | Ring | Not checked",
    "\u{200b} | 2 | Ring | Not checked",
    "Stern | 0 | None | Not checked",
  ]
}

test "of two namesakes in a saved party, one can have the name once the other has changed hers" {
  saved = json.encode(party_of(["Bow", "Stern"])).replace("Stern", "Bow\u{200b}")
  var party = json.decode<Party>(saved)
  expect party.rename(1, "BOW") fails Refusal.taken_name("Bow\u{200b}")
  party.rename(1, "Helm")
  party.rename(2, "BOW")
  expect names_in(party) == ["Helm", "BOW"]
}
