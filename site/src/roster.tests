import test_tabs { BrowserTab, css, wait }
import ./paddler { add, course, cross, declination, give_turn, join, lay_edge, open_party }
import ./paddler { read_party, rename, rotation, set_off, turn_ring, whose_turn }
import ./samples { clean_on, party_of }

with test_tabs

fn refusals(tab: BrowserTab) -> List<Text> { tab.texts(css(".refusal")) }

test "each paddler keeps her own crossings and lessons, even if the turn changes under way" {
  set_time_limit(120s)
  tab = open_party()
  expect declination(tab) > 0
  lay_edge(tab)
  turn_ring(tab)
  add(tab, declination(tab))
  tab.click("Paddle")
  wait(700ms)
  give_turn(tab, "Stern")
  expect read_party(tab) == ["Bow | 1 | Correction | Not checked", "Stern | 0 | None | Not checked"]
  expect tab.has_text(css(".lesson"), "This lake: open water")
    and tab.count(css(".hit, .miss")) == 0
  cross(tab, edge: 6)
  tab.reload()
  expect whose_turn(tab) == "Stern’s turn" and tab.has_text(css(".lesson"), "through the narrows")

  give_turn(tab, "Bow")
  expect declination(tab) >= 15
  tab.click("Logbook")
  expect tab.is_visible("Bow’s logbook") and tab.has_text(css(".tally"), "Out of 1 crossing,")
  expect tab.texts(css("tbody td span"))[4].starts_with("Backward")
  for button in ["Clear the logbook", "Clear it", "Close"] { tab.click(button) }
  expect read_party(tab) == ["Bow | 0 | None | Not checked", "Stern | 1 | Edge | Not checked"]
}

test "a name or a thirteenth paddler that's refused gets the reason" {
  tab = open_party()
  tab.click("Party")
  for (name, why) in [
    (" bow ", "There’s already a paddler named Bow."),
    ("   ", "A name needs at least one character that isn’t a space."),
    ("abcdefghijklmnopqrstu", "A name can have at most 20 characters."),
  ] {
    join(tab, name)
    expect refusals(tab) == [why]
  }

  join(tab, "abcdefghijklmnopqrst")
  rename(tab, "Stern", "BOW")
  expect refusals(tab) == ["There’s already a paddler named Bow."]
  tab.click("Cancel")
  rename(tab, "Bow", "BOW")
  others = List.filled_by(9, n => "{12 - n}")
  for name in others { join(tab, name) }
  expect refusals(tab) == []
  join(tab, "Thirteenth")
  expect refusals(tab) == ["A party can have at most 12 paddlers."]
  names = tab.texts(css(".who .fact"))
  expect names[..3] == ["BOW", "Stern", "abcdefghijklmnopqrst"] and names[3..] == others
}

test "adding, renaming, or removing someone else leaves the turn and the lake alone" {
  tab = open_party()
  give_turn(tab, "Stern")
  lay_edge(tab)
  before = (course(tab), rotation(tab, ".plate"))
  tab.click("Party")
  join(tab, "Duffer")
  rename(tab, "Stern", "Helm")
  for button in ["Remove Bow", "Remove", "Close"] { tab.click(button) }
  expect whose_turn(tab) == "Helm’s turn" and tab.is_visible("The ring is set")
  expect (course(tab), rotation(tab, ".plate")) == before
}

test "removing asks first, and gives her turn, but not her canoe's crossing, to the first paddler" {
  tab = open_party(party: party_of(["Bow", "Duffer", "Stern"]))
  give_turn(tab, "Stern")
  for button in ["Party", "Remove Stern", "Cancel", "Close"] { tab.click(button) }
  expect whose_turn(tab) == "Stern’s turn"
  set_off(tab)
  for button in ["Party", "Remove Stern", "Remove", "Close"] { tab.click(button) }
  wait(8s)
  expect whose_turn(tab) == "Bow’s turn" and tab.is_visible("The edge is set")
  expect read_party(tab) == ["Bow | 0 | None | Not checked", "Duffer | 0 | None | Not checked"]
}

test "a change of turn drops an unfinished lake, and its demonstration" {
  tab = open_party()
  tab.click("Show me")
  give_turn(tab, "Stern")
  wait(3s)
  cross(tab)
  expect read_party(tab) == ["Bow | 0 | None | Not checked", "Stern | 1 | None | Not checked"]
}

test "the arrow keys in a name's field don't turn the compass" {
  tab = open_party()
  plate = rotation(tab, ".plate")
  tab.click("Party")
  tab.press_in("New paddler’s name", "left")
  tab.click("Close")
  expect rotation(tab, ".plate") == plate
}

test "the largest party, with every logbook full, takes another crossing" {
  set_time_limit(120s)
  var full = party_of(List.filled_by(12, n => "P{n}"))
  for id in 1..=12 {
    full.give_turn(id)
    full.begin_checkout(full.whose_turn(), id)
    for n in 0..100 {
      full.record(full.next_assignment(), samples.landed(clean_on(n)))
    }
  }

  tab = open_party(party: full)
  cross(tab, edge: 6)
  tab.reload()
  expect read_party(tab)
    == List.filled_by(11, n => "P{n} | 100 | None | Ready") + ["P11 | 101 | Edge | Ready"]
}

test "a name that shows as nothing, or as another's, is refused" {
  set_time_limit(120s)
  tab = open_party(party: party_of(["Bow", "Stern", "Bow 2"]))
  tab.click("Party")
  for (name, why) in [
    ("\u{200b}", "A name needs at least one character that isn’t a space."),
    ("\u{200b} \u{200b}", "A name needs at least one character that isn’t a space."),
    ("Bow\u{200b}", "There’s already a paddler named Bow."),
    ("Bow  2", "There’s already a paddler named Bow 2."),
    ("Bow\u{a0}2", "There’s already a paddler named Bow 2."),
  ] {
    rename(tab, "Stern", name)
    expect refusals(tab) == [why]
    tab.click("Cancel")
    join(tab, name)
    expect refusals(tab) == [why]
    tab.type("New paddler’s name", "")
  }

  astronaut = "\u{1f469}\u{200d}\u{1f680}"
  for name in ["Bow2", astronaut] { join(tab, name) }
  expect tab.texts(css(".who .fact")) == ["Bow", "Stern", "Bow 2", "Bow2", astronaut]
}
