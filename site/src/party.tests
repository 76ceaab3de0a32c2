import ./samples { attempt, logbook_of, party_of }

fn names(party: Party) -> List<Text> { party.paddlers.map(paddler => paddler.name) }

test "a name is refused if it's blank, too long or another's" {
  var party = party_of(["Bow", "Stern", "Zoé"])
  (typed, why) = each(
    ("", Refusal.blank_name),
    (" \t\u{a0}\u{3000}", Refusal.blank_name),
    ("abcdefghijklmnopqrstu", Refusal.long_name),
    (" bow ", Refusal.taken_name("Bow")),
    ("ZOE\u{301}", Refusal.taken_name("Zoé")),
  )
  var refusals = List<Refusal>()
  party.add(typed) catch refusal { refusals.push(refusal) }
  party.rename(2, typed) catch refusal { refusals.push(refusal) }
  expect refusals == [why, why] and names(party) == ["Bow", "Stern", "Zoé"]
}

test "a name may have 20 characters, however they're encoded, and loses the spaces at its ends" {
  name = each("a", "é", "e\u{301}", "🛶", "🇨🇦").repeat(20)
  var party = party_of(["Bow"])
  party.add("  {name} ")
  party.rename(1, "BOW ")
  expect names(party) == ["BOW", name]
}

test "a party has from 1 to 12 paddlers" {
  var party = party_of(List.filled_by(12, n => "{n}"))
  expect party.add("Thirteenth") fails Refusal.full
  for id in 1..=12 { party.remove(id) }
  expect names(party) == ["11"]
}

test "removing a paddler leaves the turn, unless it was hers, when the first one gets it" {
  (removed, next) = each((1, "C"), (2, "C"), (3, "A"), (4, "C"))
  var party = party_of(["A", "B", "C", "D"])
  party.give_turn(3)
  party.remove(removed)
  expect party.whose_turn().name == next
}

test "a crossing goes to the paddler who was given the lake, or to nobody if she has gone" {
  entry = logbook_of([attempt(70, 76, 76, 64)]).entries[0]
  var party = party_of(["Bow", "Stern"])
  party.give_turn(2)
  assigned = party.next_assignment()
  party.give_turn(1)
  party.record(assigned, entry)
  expect party.paddlers.map(paddler => paddler.book.entries.size) == [0, 1]

  party.remove(2)
  party.add("Stern")
  party.record(assigned, entry)
  expect party.paddlers.map(paddler => paddler.book.entries.size) == [0, 0]
}

test "saved text that breaks the party's rules can't be read" {
  party = party_of(["Bow", "Stern"])
  text = json.encode(party)
  expect json.try_decode<Party>(text) == party
  (good, bad) = each(
    (`"turn":0`, `"turn":2`),
    (`"id":2`, `"id":1`),
    (`"next_id":3`, `"next_id":2`),
    ("Stern", ""),
  )
  expect json.try_decode<Party>(text.replace(good, bad)) is none
}
