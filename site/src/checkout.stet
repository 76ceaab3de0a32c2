// Five lakes with no hints, and what they say of a paddler.
import json { Json }
import random
import ./lesson { Lesson }
import ./logbook { Entry }
import ./marking { Stage, Verdict }

pub const lakes = 5

// While she's checking, it has the number of lakes that she has finished.
pub type Standing = not_checked | checking(Int) | not_yet(Shortfall) | ready

pub type Shortfall = bad_mark(Stage, Verdict) | second_sloppy | missed_portage | gave_up

// One lake of one checkout. The numbers count from 1.
pub data Leg { checkout: Int, number: Int, lesson: Lesson }

// It keeps its own crossings, since they may be pushed out of her logbook.
pub type Checkout {
  pub readonly id: Int,
  order: List<Lesson>,
  pub readonly finished: List<Entry>,
  was_given_up: Bool,
}
  claim @order.size == 5 and @finished.size <= 5
  claim @order.has(:narrows) and @order.has(:about_face) and @order.has(:upside_down)
  claim @order.has(:far_east) and @order.has(:far_west)
  claim every method { @id == old @id and @order == old @order }
  // Once it has ended, nothing changes it.
  claim every method {
    if old @standing() is not :checking(_) { identical(self, old self) }
  }

pub Checkout is Json

pub fn Checkout.new(id: Int, seed: Int) -> Checkout {
  claim result.id == id and result.standing() == :checking(0)

  var order: List<Lesson> = [:narrows, :about_face, :upside_down, :far_east, :far_west]
  var rng = random.new(seed)
  rng.shuffle(edit order)
  Checkout { id, order, finished: [], was_given_up: false }
}

spec fn inaccurate_marks(entries: [Entry]) -> Int {
  entries.count(entry => entry.attempt.verdict(:edge) != :accurate)
    + entries.count(entry => entry.attempt.verdict(:ring) != :accurate)
    + entries.count(entry => entry.attempt.verdict(:correction) != :accurate)
}

// Every portage was found, and every mark is Accurate, or all but one that's Sloppy.
pub spec fn is_up_to_standard(entries: [Entry]) -> Bool {
  inaccurate_marks(entries) <= 1 and every entry in entries {
    entry.found_portage
      and every stage: Stage { entry.attempt.verdict(stage) is :accurate | :sloppy }
  }
}

// The first thing that rules out "Ready". A lake's marks come before the landing that they led to.
fn first_shortfall(entries: [Entry]) -> Shortfall? {
  claim (result is none) == is_up_to_standard(entries)

  var has_slipped = false
  for at, entry in entries {
    invariant is_up_to_standard(entries[..at])
    invariant has_slipped == (inaccurate_marks(entries[..at]) == 1)

    for stage in Stage.all {
      match entry.attempt.verdict(stage) {
        :accurate => {}
        :sloppy if has_slipped => return :second_sloppy
        :sloppy => has_slipped = true
        else => return :bad_mark(stage, entry.attempt.verdict(stage))
      }
    }

    if not entry.found_portage { return :missed_portage }
  }

  none
}

pub fn Checkout.standing(self) -> Standing {
  spec can_pass = is_up_to_standard(@finished) and not @was_given_up
  claim (result == :ready) == (can_pass and @finished.size == 5)
  claim (result is :not_yet(_)) == not can_pass
  claim if can_pass and @finished.size < 5 { result == :checking(@finished.size) }

  if first_shortfall(@finished) is some(shortfall) { return :not_yet(shortfall) }
  if @was_given_up { return :not_yet(:gave_up) }
  if @finished.size == lakes { :ready } else { :checking(@finished.size) }
}

// The lake that she has still to finish, unless the checkout has ended.
pub fn Checkout.next_leg(self) -> Leg? {
  claim (result is not none) == (@standing() is :checking(_))
  claim if result is some(leg) {
    leg.checkout == @id
      and leg.number == @finished.size + 1
      and leg.lesson == @order[@finished.size]
  }

  :checking(done) = @standing() else return none
  Leg { checkout: @id, number: done + 1, lesson: @order[done] }
}

// Returns whether it counted, which it does only if it's the very lake that's awaited.
pub fn Checkout.finish(edit self, leg: Leg, entry: Entry) -> Bool {
  claim result == (old @next_leg() == leg)
  claim if result { @finished == old @finished + [entry] } else { identical(self, old self) }
  claim @was_given_up == old @was_given_up

  if @next_leg() != leg { return false }
  @finished.push(entry)
  true
}

pub fn Checkout.give_up(edit self) {
  claim if old @standing() is :checking(_) { @standing() == :not_yet(:gave_up) }

  if @standing() is :checking(_) { @was_given_up = true }
}

// Nobody sets out as "Ready" who had help, got lost, or made a mistake that would lose her.
pub proof fn the_ready_can_take_a_bearing(checkout: Checkout) {
  require checkout.standing() == :ready
  claim checkout.finished.size == 5
  claim every entry in checkout.finished {
    entry.found_portage
      and (every stage: Stage { not entry.attempt.shown.has(stage) })
      and entry.attempt.course.gap(entry.attempt.plate) <= 20
      and entry.attempt.plate.gap(entry.attempt.reading) <= 20
      and entry.attempt.track() == entry.attempt.reading
  }
}
