// The paddlers who share the page, whose turn it is, and whom each crossing counts for.
import json { Json }
import unicode
import ./checkout { Checkout, Leg, Standing }
import ./lesson { Lesson }
import ./logbook { Entry, Logbook }

part party_names, party_questions

pub data Paddler {
  id: Int,
  name: Text,
  book: Logbook,
  checkout: Checkout? = none,  // Only her latest is kept.

  // These outlast clearing her logbook, so that another window can tell what it has missed.
  checkouts_begun: Int = 0,
  times_cleared: Int = 0,
}

pub Paddler is Json

pub fn Paddler.standing(self) -> Standing {
  claim result == if @checkout is some(latest) { latest.standing() } else { :not_checked }

  @checkout?.standing() else :not_checked
}

spec fn Paddler.checked_lakes(self) -> [Entry] {
  if @checkout is some(latest) { latest.finished } else { [] }
}

fn Paddler.next_leg(self) -> Leg? {
  claim result == if @checkout is some(latest) { latest.next_leg() } else { none }

  (try @checkout).next_leg()
}

// Who a lake is for, and what it's to exercise. It's settled before she touches the compass.
pub data Assignment { paddler: Int, lesson: Lesson, leg: Leg? }

// The paddlers are in the order that they were added, and `turn` is a position among them.
pub type Party { pub readonly paddlers: List<Paddler>, turn: Int, next_id: Int }
  claim 1 <= @paddlers.size <= 12 and 0 <= @turn < @paddlers.size
  // An id is never used again, so a lake can't pass to a later paddler or a later checkout.
  claim every paddler in @paddlers { paddler.id < @next_id }
  claim every method { @next_id >= old @next_id }
  // allow(slow-guard): there are at most 12.
  claim every later in 0..@paddlers.size {
    every earlier in 0..later { @paddlers[earlier].id < @paddlers[later].id }
  }
  claim every paddler in @paddlers { 1 <= unicode.grapheme_count(paddler.name) <= 20 }
  claim every method { gives_no_bad_name(old self, self) }
  // Only a landing adds to a checkout, so nothing else can make anyone "Ready".
  claim every method except [record] {
    every now in @paddlers {
      now.checked_lakes().is_empty() or any was in old @paddlers {
        was.id == now.id and was.checked_lakes() == now.checked_lakes()
      }
    }
  }

pub Party is Json

pub fn Party.new(take book: Logbook, first_id: Size = 1) -> Party {
  claim result.paddlers.size == 1 and result.whose_turn().name == "Paddler 1"
  claim identical(result.whose_turn().book, book)

  first = Paddler { id: first_id, name: "Paddler 1", book }
  Party { paddlers: [first], turn: 0, next_id: Int(first_id) + 1 }
}

pub fn Party.whose_turn(self) -> read Paddler { @paddlers[@turn] }

// This is none for a paddler who has been removed, as she may have been in another tab.
fn Party.position(self, id: Int) -> Size? { @paddlers.find_where(paddler => paddler.id == id) }

pub fn Party.give_turn(edit self, id: Int) {
  claim identical(@paddlers, old @paddlers)
  claim if @paddlers.any(paddler => paddler.id == id) { @whose_turn().id == id }

  @turn = @position(id) else return
}

// A checkout's lake comes before her weak stage.
pub fn Party.next_assignment(self) -> Assignment {
  claim result.paddler == @whose_turn().id and result.leg == @whose_turn().next_leg()
  claim (result.leg is not none) == (@whose_turn().standing() is :checking(_))
  claim result.lesson
    == if result.leg is some(awaited) { awaited.lesson } else { lesson.choose(@whose_turn().book) }

  paddler = @whose_turn()
  leg = paddler.next_leg()
  Assignment { paddler: paddler.id, lesson: leg?.lesson else lesson.choose(paddler.book), leg }
}

// A crossing goes to the paddler who was given its lake, whoever's turn it is by now.
pub fn Party.record(edit self, assigned: Assignment, entry: Entry) {
  claim leaves_the_others(old self, self, assigned.paddler)
  claim every at, was in old @paddlers {
    if was.id == assigned.paddler { has_recorded(was, @paddlers[at], assigned.leg, entry) }
  }

  at = @position(assigned.paddler) else return
  @paddlers[at].record(assigned.leg, entry)
}

fn Paddler.record(edit self, leg: Leg?, entry: Entry) {
  claim has_recorded(old self, self, leg, entry) and @id == old @id and @name == old @name

  var is_checkout = false
  if leg is some(crossed) and edit @checkout is some(latest) {
    is_checkout = latest.finish(crossed, entry)
  }

  @book.add(Entry { ..entry, is_checkout })
}

// The crossing is the latest in her logbook. It's in her checkout too, and labeled so, just if it
// was of the lake that the checkout awaited.
spec fn has_recorded(before: Paddler, after: Paddler, leg: Leg?, entry: Entry) -> Bool {
  is_checkout = leg is not none and leg == before.next_leg()
  after.book.entries.last() == Entry { ..entry, is_checkout }
    and if is_checkout {
      before.checkout is some(was)
        and after.checkout is some(now)
        and now.finished == was.finished + [entry]
    } else {
      identical(after.checkout, before.checkout)
    }
}

// The turn, the order and everyone but paddler `id` are just as they were.
spec fn leaves_the_others(before: Party, after: Party, id: Int) -> Bool {
  after.turn == before.turn
    and after.paddlers.size == before.paddlers.size
    and every at, was in before.paddlers {
      after.paddlers[at].id == was.id and (was.id == id or identical(after.paddlers[at], was))
    }
}
