import ./samples { names_in, party_of }

test "a name is refused if it's blank, too long or another's" {
  var party = party_of(["Bow", "Stern", "Zoé"])
  (typed, why) = each(
    ("", Refusal.blank_name),
    (" \t\u{a0}\u{3000}", Refusal.blank_name),
    ("abcdefghijklmnopqrstu", Refusal.long_name),
    (" bow ", Refusal.taken_name("Bow")),
    ("ZOE\u{301}", Refusal.taken_name("Zoé")),
  )
  var refusals = List<Refusal>()
  party.add(typed) catch refusal { refusals.push(refusal) }
  party.rename(2, typed) catch refusal { refusals.push(refusal) }
  expect refusals == [why, why] and names_in(party) == ["Bow", "Stern", "Zoé"]
}

test "a name may have 20 characters, however they're encoded, and loses the spaces at its ends" {
  name = each("a", "é", "e\u{301}", "🛶", "🇨🇦").repeat(20)
  var party = party_of(["Bow"])
  party.add("  {name} ")
  party.rename(1, "BOW ")
  expect names_in(party) == ["BOW", name]
}

const spaces = [" ", "\t", "\u{a0}", "\u{1680}", "\u{2003}", "\u{202f}", "\u{3000}"]
const unseen = ["\u{200b}", "\u{200d}", "\u{ad}", "\u{34f}", "\u{3164}", "\u{feff}", "\u{e0100}"]

type Kind = Int where 0 <= it < 7
type Key = small | capital | accent | space(Kind) | unseen(Kind)
type Keys = List<Key> where it.size <= 6

fn typed_by(keys: Keys) -> Text {
  keys
    .map(key => match key {
      :small => "e"
      :capital => "E"
      :accent => "\u{301}"
      :space(kind) => spaces[kind]
      :unseen(kind) => unseen[kind]
    })
    .join("")
}

// What a reader makes of it.
fn seen_in(keys: Keys) -> Text {
  var seen = ""
  for key in keys {
    match key {
      :small | :capital => seen.add("e")
      :accent => seen.add("'")
      :space(_) => if not seen.ends_with(" ") { seen.add(" ") }
      :unseen(_) => {}
    }
  }

  seen.trim()
}

test "a name is refused just when a reader sees nothing, or another's name" (
  first: Keys,
  second: Keys,
) {
  var party = party_of(["Bow"])
  var seen = List<Text>()
  for keys in [first, second] {
    var refusal: Refusal? = none
    party.add(typed_by(keys)) catch why { refusal = why }
    if seen_in(keys) == "" {
      expect refusal == some(:blank_name)
    } else if seen.has(seen_in(keys)) {
      expect refusal == some(:taken_name(party.paddlers[1].name))
    } else {
      expect refusal is none and names_in(party).last() == unicode.trim(typed_by(keys))
      seen.push(seen_in(keys))
    }
  }
}

test "look-alike letters, and Turkish capitals, make different names" {
  different: List<Text> = ["Bow", "B\u{43e}w", "Işık", "IŞIK"]
  expect names_in(party_of(different)) == different
}
