// Adding and renaming paddlers, and the rules for their names.
part of party

pub const most_paddlers = 12
pub const longest_name = 20

pub type Refusal = blank_name | long_name | taken_name(Text) | full

// Two names are alike if this is the same for both, and a name is blank if it's empty.
fn likeness(name: Str) -> Text {
  var visible = ""
  for letter in name.chars {
    if not unicode.is_default_ignorable(letter) { visible.push_char(letter) }
  }

  unicode.name_key(unicode.words(visible).join(" "))
}

// The name that paddler `id` gets for typing this.
fn Party.vet_name(self, id: Int, typed: Str) -> Text {
  name = unicode.trim(typed)
  length = unicode.grapheme_count(name)
  if length < 1 or likeness(name).is_empty() { fail Refusal.blank_name }
  if length > longest_name { fail Refusal.long_name }
  for other in @paddlers {
    if other.id != id and likeness(other.name) == likeness(name) {
      fail Refusal.taken_name(other.name)
    }
  }

  name
}

spec fn Party.allows_name(self, id: Int, typed: Str) -> Bool {
  name = unicode.trim(typed)
  1 <= unicode.grapheme_count(name) <= 20
    and not likeness(name).is_empty()
    and every other in @paddlers { other.id == id or likeness(other.name) != likeness(name) }
}

// A saved party may have blank names or namesakes, but no change gives anyone such a name.
spec fn gives_no_bad_name(before: Party, after: Party) -> Bool {
  every now in after.paddlers {
    (any was in before.paddlers { was.id == now.id and was.name == now.name })
      or (not likeness(now.name).is_empty() and every other in after.paddlers {
        other.id == now.id or likeness(other.name) != likeness(now.name)
      })
  }
}

pub fn Party.add(edit self, typed: Str) {
  claim succeeds == (old @paddlers.size < 12 and (old self).allows_name(old @next_id, typed))
  claim if fails { identical(self, old self) } else { @paddlers.size == old @paddlers.size + 1 }
  claim every at, paddler in old @paddlers { identical(@paddlers[at], paddler) }
  claim @turn == old @turn

  if @paddlers.size >= most_paddlers { fail Refusal.full }
  name = @vet_name(@next_id, typed)
  @paddlers.push(Paddler { id: @next_id, name, book: Logbook {} })
  @next_id += 1
}

pub fn Party.rename(edit self, id: Int, typed: Str) {
  claim if (old self).allows_name(id, typed) { succeeds }
  claim if fails { identical(self, old self) }
  claim if succeeds {
    every now in @paddlers { now.id != id or now.name == unicode.trim(typed) }
  }

  claim leaves_the_others(old self, self, id)
  claim every at, was in old @paddlers {
    identical(@paddlers[at], Paddler { ..was, name: @paddlers[at].name })
  }

  at = @position(id) else return
  @paddlers[at].name = @vet_name(id, typed)
}
