// The paddlers who share the page, and whose turn it is.
import json { Json }
import unicode
import ./checkout { Checkout, Leg, Standing }
import ./lesson { Lesson }
import ./logbook { Entry, Logbook }

pub const most_paddlers = 12
pub const longest_name = 20

pub type Refusal = blank_name | long_name | taken_name(Text) | full

// What a paddler has done, in another tab, since a question about her was asked.
pub type Outdated = has_begun | has_passed

pub data Paddler {
  id: Int,
  name: Text,
  book: Logbook,
  checkout: Checkout? = none,  // Only her latest is kept.

  // These outlast clearing her logbook, so that another window can tell what it has missed.
  checkouts_begun: Int = 0,
  times_cleared: Int = 0,
}

pub Paddler is Json

pub fn Paddler.standing(self) -> Standing {
  claim result == if @checkout is some(latest) { latest.standing() } else { :not_checked }

  @checkout?.standing() else :not_checked
}

spec fn Paddler.checked_lakes(self) -> [Entry] {
  if @checkout is some(latest) { latest.finished } else { [] }
}

fn Paddler.next_leg(self) -> Leg? {
  claim result == if @checkout is some(latest) { latest.next_leg() } else { none }

  (try @checkout).next_leg()
}

// Who a lake is for, and what it's to exercise. It's settled before she touches the compass.
pub data Assignment { paddler: Int, lesson: Lesson, leg: Leg? }

// The paddlers are in the order that they were added, and `turn` is a position among them.
pub type Party { pub readonly paddlers: List<Paddler>, turn: Int, next_id: Int }
  claim 1 <= @paddlers.size <= 12 and 0 <= @turn < @paddlers.size
  // An id is never used again, so a lake can't pass to a later paddler or a later checkout.
  claim every paddler in @paddlers { paddler.id < @next_id }
  claim every method { @next_id >= old @next_id }
  // allow(slow-guard): there are at most 12.
  claim every later in 0..@paddlers.size {
    every earlier in 0..later { @paddlers[earlier].id < @paddlers[later].id }
  }
  claim every paddler in @paddlers { 1 <= unicode.grapheme_count(paddler.name) <= 20 }
  claim every method {
    if has_no_namesakes(old self) { has_no_namesakes(self) }
  }
  // A saved party may have blank names or namesakes, but no change gives anyone such a name.
  claim every method {
    every now in @paddlers {
      (any was in old @paddlers { was.id == now.id and was.name == now.name })
        or (not likeness(now.name).is_empty() and every other in @paddlers {
          other.id == now.id or likeness(other.name) != likeness(now.name)
        })
    }
  }
  // Only a landing adds to a checkout, so nothing else can make anyone "Ready".
  claim every method except [record] {
    every now in @paddlers {
      now.checked_lakes().is_empty() or any was in old @paddlers {
        was.id == now.id and was.checked_lakes() == now.checked_lakes()
      }
    }
  }

pub Party is Json

pub fn Party.new(take book: Logbook, first_id: Size = 1) -> Party {
  claim result.paddlers.size == 1 and result.whose_turn().name == "Paddler 1"
  claim identical(result.whose_turn().book, book) and has_no_namesakes(result)

  first = Paddler { id: first_id, name: "Paddler 1", book }
  Party { paddlers: [first], turn: 0, next_id: Int(first_id) + 1 }
}

pub fn Party.whose_turn(self) -> read Paddler { @paddlers[@turn] }

// This is none for a paddler who has been removed, as she may have been in another tab.
fn Party.position(self, id: Int) -> Size? { @paddlers.find_where(paddler => paddler.id == id) }

// The same for a paddler as she was when a question was asked, but it fails if that's outdated.
fn Party.vet_question(self, asked: Paddler) -> Size? {
  at = try @position(asked.id)
  now = @paddlers[at]
  has_another = now.checkout is some(latest) and latest.id != asked.checkout?.id
  if has_another or now.checkouts_begun > asked.checkouts_begun { fail Outdated.has_begun }
  if now.standing() == :ready and asked.standing() != :ready { fail Outdated.has_passed }
  at
}

// Two names are alike if this is the same for both, and a name is blank if it's empty.
fn likeness(name: Str) -> Text {
  var visible = ""
  for letter in name.chars {
    if not unicode.is_default_ignorable(letter) { visible.push_char(letter) }
  }

  unicode.name_key(unicode.words(visible).join(" "))
}

// The name that paddler `id` gets for typing this.
fn Party.vet_name(self, id: Int, typed: Str) -> Text {
  name = unicode.trim(typed)
  length = unicode.grapheme_count(name)
  if length < 1 or likeness(name).is_empty() { fail Refusal.blank_name }
  if length > longest_name { fail Refusal.long_name }
  for other in @paddlers {
    if other.id != id and likeness(other.name) == likeness(name) {
      fail Refusal.taken_name(other.name)
    }
  }

  name
}

spec fn Party.allows_name(self, id: Int, typed: Str) -> Bool {
  name = unicode.trim(typed)
  1 <= unicode.grapheme_count(name) <= 20
    and not likeness(name).is_empty()
    and every other in @paddlers { other.id == id or likeness(other.name) != likeness(name) }
}

pub fn Party.add(edit self, typed: Str) {
  claim succeeds == (old @paddlers.size < 12 and (old self).allows_name(old @next_id, typed))
  claim if fails { identical(self, old self) } else { @paddlers.size == old @paddlers.size + 1 }
  claim every at, paddler in old @paddlers { identical(@paddlers[at], paddler) }
  claim @turn == old @turn

  if @paddlers.size >= most_paddlers { fail Refusal.full }
  name = @vet_name(@next_id, typed)
  @paddlers.push(Paddler { id: @next_id, name, book: Logbook {} })
  @next_id += 1
}

pub fn Party.rename(edit self, id: Int, typed: Str) {
  claim if (old self).allows_name(id, typed) { succeeds }
  claim if fails { identical(self, old self) }
  claim if succeeds {
    every now in @paddlers { now.id != id or now.name == unicode.trim(typed) }
  }

  claim leaves_the_others(old self, self, id)
  claim every at, was in old @paddlers {
    identical(@paddlers[at], Paddler { ..was, name: @paddlers[at].name })
  }

  at = @position(id) else return
  @paddlers[at].name = @vet_name(id, typed)
}

// The last paddler stays. Like each change that needs agreeing to, this takes her as she was when
// the question was asked.
pub fn Party.remove(edit self, asked: Paddler) {
  claim spares_the_unmentioned(old self, self, asked)
  claim fails == (old self).has_outdated(asked) and if fails { identical(self, old self) }
  claim if succeeds and old @paddlers.size > 1 {
    every paddler in @paddlers { paddler.id != asked.id }
  }

  claim every was in old @paddlers {
    was.id == asked.id or any now in @paddlers { identical(now, was) }
  }

  claim if succeeds and old @whose_turn().id == asked.id {
    @turn == 0
  } else {
    @whose_turn().id == old @whose_turn().id
  }

  at = @vet_question(asked) else return
  if @paddlers.size == 1 { return }
  _ = @paddlers.remove(at)
  if at == @turn { @turn = 0 } else if at < @turn { @turn -= 1 }
}

pub fn Party.give_turn(edit self, id: Int) {
  claim identical(@paddlers, old @paddlers)
  claim if @paddlers.any(paddler => paddler.id == id) { @whose_turn().id == id }

  @turn = @position(id) else return
}

pub fn Party.clear_logbook(edit self, asked: Paddler) {
  claim leaves_the_others(old self, self, asked.id)
  claim spares_the_unmentioned(old self, self, asked)
  claim fails == (old self).has_outdated(asked) and if fails { identical(self, old self) }
  claim every paddler in @paddlers {
    if succeeds and paddler.id == asked.id {
      paddler.book.entries.is_empty() and paddler.standing() == :not_checked
    }
  }

  at = @vet_question(asked) else return
  @paddlers[at].book = Logbook {}
  @paddlers[at].checkout = none
  @paddlers[at].times_cleared += 1
}

pub fn Party.begin_checkout(edit self, asked: Paddler, seed: Int) {
  claim leaves_the_others(old self, self, asked.id)
  claim spares_the_unmentioned(old self, self, asked)
  claim fails == (old self).has_outdated(asked) and if fails { identical(self, old self) }
  claim every at, was in old @paddlers {
    if succeeds and was.id == asked.id {
      @paddlers[at].standing() == :checking(0) and identical(@paddlers[at].book, was.book)
    }
  }

  at = @vet_question(asked) else return
  @paddlers[at].checkout = Checkout(@next_id, seed)
  @paddlers[at].checkouts_begun += 1
  @next_id += 1
}

pub fn Party.give_up(edit self, asked: Paddler) {
  claim leaves_the_others(old self, self, asked.id)
  claim spares_the_unmentioned(old self, self, asked)
  claim fails == (old self).has_outdated(asked) and if fails { identical(self, old self) }
  claim every at, was in old @paddlers {
    if succeeds and was.id == asked.id and was.standing() is :checking(_) {
      @paddlers[at].standing() == :not_yet(:gave_up)
    }
  }

  at = @vet_question(asked) else return
  if edit @paddlers[at].checkout is some(latest) { latest.give_up() }
}

// A checkout's lake comes before her weak stage.
pub fn Party.next_assignment(self) -> Assignment {
  claim result.paddler == @whose_turn().id and result.leg == @whose_turn().next_leg()
  claim (result.leg is not none) == (@whose_turn().standing() is :checking(_))
  claim result.lesson
    == if result.leg is some(awaited) { awaited.lesson } else { lesson.choose(@whose_turn().book) }

  paddler = @whose_turn()
  leg = paddler.next_leg()
  Assignment { paddler: paddler.id, lesson: leg?.lesson else lesson.choose(paddler.book), leg }
}

// A crossing goes to the paddler who was given its lake, whoever's turn it is by now.
pub fn Party.record(edit self, assigned: Assignment, entry: Entry) {
  claim leaves_the_others(old self, self, assigned.paddler)
  claim every at, was in old @paddlers {
    if was.id == assigned.paddler { has_recorded(was, @paddlers[at], assigned.leg, entry) }
  }

  at = @position(assigned.paddler) else return
  @paddlers[at].record(assigned.leg, entry)
}

// Whether the crossing that had just been recorded for this paddler has gone from her logbook, and
// neither by clearing it nor to make room. No two lakes are alike, so the entry tells which it is.
pub fn Party.has_lost(self, recorded: Paddler, entry: Entry) -> Bool {
  at = @position(recorded.id) else return false
  now = @paddlers[at]
  now.times_cleared == recorded.times_cleared
    and now.book.forgotten < recorded.book.forgotten + recorded.book.entries.size
    and not now.book.entries.any(it => Entry { ..it, is_checkout: entry.is_checkout } == entry)
}

fn Paddler.record(edit self, leg: Leg?, entry: Entry) {
  claim has_recorded(old self, self, leg, entry) and @id == old @id and @name == old @name

  var is_checkout = false
  if leg is some(crossed) and edit @checkout is some(latest) {
    is_checkout = latest.finish(crossed, entry)
  }

  @book.add(Entry { ..entry, is_checkout })
}

// The crossing is the latest in her logbook. It's in her checkout too, and labeled so, just if it
// was of the lake that the checkout awaited.
spec fn has_recorded(before: Paddler, after: Paddler, leg: Leg?, entry: Entry) -> Bool {
  is_checkout = leg is not none and leg == before.next_leg()
  after.book.entries.last() == Entry { ..entry, is_checkout }
    and if is_checkout {
      before.checkout is some(was)
        and after.checkout is some(now)
        and now.finished == was.finished + [entry]
    } else {
      identical(after.checkout, before.checkout)
    }
}

spec fn has_no_namesakes(party: Party) -> Bool {
  every later in 0..party.paddlers.size {
    every earlier in 0..later {
      likeness(party.paddlers[earlier].name) != likeness(party.paddlers[later].name)
    }
  }
}

// The turn, the order and everyone but paddler `id` are just as they were.
spec fn leaves_the_others(before: Party, after: Party, id: Int) -> Bool {
  after.turn == before.turn
    and after.paddlers.size == before.paddlers.size
    and every at, was in before.paddlers {
      after.paddlers[at].id == was.id and (was.id == id or identical(after.paddlers[at], was))
    }
}

// Since the question was asked, she has begun a checkout or become "Ready".
spec fn Party.has_outdated(self, asked: Paddler) -> Bool {
  any now in @paddlers {
    now.id == asked.id
      and (now.checkouts_begun > asked.checkouts_begun
        or (now.checkout is some(latest) and latest.id != asked.checkout?.id)
        or (now.standing() == :ready and asked.standing() != :ready))
  }
}

// Whoever was checking or "Ready" is just as she was, unless the question was about her and that
// very checkout. If she's "Ready", she also has to have been so when it was asked.
spec fn spares_the_unmentioned(before: Party, after: Party, asked: Paddler) -> Bool {
  every was in before.paddlers {
    was.standing() is :not_checked | :not_yet(_)
      or (any now in after.paddlers { identical(now, was) })
      or (was.id == asked.id
        and was.checkout?.id == asked.checkout?.id
        and (was.standing() != :ready or asked.standing() == :ready))
  }
}
