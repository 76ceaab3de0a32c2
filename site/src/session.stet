// The page's state, and everything that changes it.
import storage
import ./compass { Compass }
import ./drill { Drill }
import ./logbook { Entry, Logbook }
import ./party { Assignment, Outdated, Paddler, Party, Refusal }
import ./pointer

// A seed settles the whole lake, so a test that provides one knows what the page should draw.
pub port Seeds {
  next() -> Int
}

pub data RandomSeeds {}

pub RandomSeeds is Seeds {
  fn next(self) -> Int { Random.below(1_000_000_000) }
}

// A crossing that this window has saved, with its paddler as that left her.
data Receipt { assigned: Assignment, entry: Entry, paddler: Paddler, saved_at: Moment }

// Windows hear of each other's saves within milliseconds, so a save that comes this much later
// isn't racing with ours.
const longest_race = 10s

// The one logbook from before there were parties. It's never written, and only counts until a party
// has been saved. The party has its own key, so that a tab with the old page can't overwrite it.
live earlier = storage.slot("logbook", Logbook {})
live saved = storage.slot("party", Party(@earlier.value), on.outside_change: follow_party())

pub live is_damaged = @saved.is_unreadable or (@saved.found is none and @earlier.is_unreadable)
pub live paddlers = @saved.value.paddlers
pub live whose_turn = @saved.value.whose_turn()
pub live book = @whose_turn.book
pub live is_checking = @whose_turn.standing() is :checking(_)

// These two are replaced together for each new lake.
pub var assigned = @saved.value.next_assignment()
pub var current = Drill(@assigned.lesson, Seeds.next())

pub live has_hints = @assigned.leg is none

// Who the latest question was about, and why, if agreeing to it did nothing.
pub var outdated: (Text, Outdated)? = none

var receipt: Receipt? = none

// Whatever else moves the compass or changes the stage ends a drag or a demonstration, either of
// which would fight with it.
pub fn interrupt() {
  pointer.let_go()
  demonstrate.stop()
}

pub action demonstrate() {
  skip if running

  if not @has_hints { return }
  pointer.let_go()
  if @current.stage() == some(:edge) { @current.set_on_canoe() }
  while @current.demonstrate() { await sleep(25ms) }
}

pub fn move_compass(moved: Compass) { @current.move_compass(moved) }

pub fn nudge(degrees: Int) {
  interrupt()
  @current.nudge(degrees)
}

pub fn set_on_canoe() {
  interrupt()
  @current.set_on_canoe()
}

pub fn advance() {
  interrupt()
  @current.advance()
}

pub fn go_back() {
  interrupt()
  @current.go_back()
}

// A second try at a checkout's last lake is ordinary practice.
pub fn retry() {
  if @is_checking { return }
  @assigned.leg = none
  @current.retry()
  scroll_to_start()
}

// Like a second try, this waits until a checkout has ended, and then has the hints.
pub fn carry_on() {
  if @is_checking { return }
  @current = @current.carried_on() else return
  @assigned.leg = none
  scroll_to_start()
}

pub fn next_lake() {
  interrupt()
  @assigned = @saved.value.next_assignment()
  @current = Drill(@assigned.lesson, Seeds.next())
  scroll_to_start()
}

// On a phone held sideways, the panel scrolls by itself.
fn scroll_to_start() {
  Window.scroll_into_view("map")
  Window.scroll("panel", 0, 0)
}

// Once the party has changed, here or in another tab, the lake may no longer be the one to show.
fn follow_party() {
  save_again_if_lost()
  due = @saved.value.next_assignment()
  is_outdated = @current.stage() is not none and due.leg != @assigned.leg
  if @is_damaged or due.paddler != @assigned.paddler or is_outdated {
    land_and_save()
    next_lake()
  }
}

pub fn add_paddler(name: Str) -> Refusal? {
  @saved.change(it => it.add(name)) catch refusal { return refusal }
  none
}

pub fn rename_paddler(id: Int, name: Str) -> Refusal? {
  @saved.change(it => it.rename(id, name)) catch refusal { return refusal }
  none
}

pub fn remove_paddler(asked: Paddler) {
  @saved.change(it => it.remove(asked)) catch why { @outdated = (asked.name, why) }
  follow_party()
}

pub fn give_turn(id: Int) {
  // Other windows save as soon as they hear of the turn, so this crossing has to reach them first.
  land_and_save()
  @saved.change(it => it.give_turn(id))
  follow_party()
}

pub fn clear_logbook(asked: Paddler) {
  @saved.change(it => it.clear_logbook(asked)) catch why { @outdated = (asked.name, why) }
  follow_party()
}

pub fn begin_checkout(asked: Paddler) {
  seed = Seeds.next()
  @saved.change(it => it.begin_checkout(asked, seed)) catch why {
    @outdated = (asked.name, why)
    return follow_party()
  }

  next_lake()
}

pub fn give_up(asked: Paddler) {
  @saved.change(it => it.give_up(asked)) catch why { @outdated = (asked.name, why) }
  follow_party()
}

pub fn dismiss_outdated() { @outdated = none }

pub fn start_afresh() {
  // Another tab may have done it already, while this one was asleep.
  @saved.read_again()
  if not @is_damaged { return }

  // New ids keep other tabs from taking this party for the old one. They also set it apart from the
  // slot's default, which the slot wouldn't save over damaged text.
  fresh = Party(Logbook {}, first_id: 2 + Random.below(1_000_000_000))
  @saved.set(fresh)

  // The slot keeps the damaged text as well, so without room for both, that has to go first.
  if @saved.has_failed {
    _ = Storage.set(:local, "party", none)
    @saved.set(fresh)
  }

  next_lake()
}

pub fn land_and_save() {
  entry = @current.land() else return
  if not @is_damaged { save_crossing(@assigned, entry) }
}

fn save_crossing(assignment: Assignment, entry: Entry) {
  @saved.change(it => it.record(assignment, entry))
  paddler = @paddlers.first_where(it => it.id == assignment.paddler) else return
  @receipt = Receipt { assigned: assignment, entry, paddler, saved_at: Clock.now() }
}

// A browser has no lock on its storage, so when windows save together, as a change of turn makes
// them, the last one overwrites the rest. Each of those then adds its crossing again.
fn save_again_if_lost() {
  latest = @receipt else return
  kept = @saved.found else return
  if Clock.now() - latest.saved_at < longest_race and kept.has_lost(latest.paddler, latest.entry) {
    save_crossing(latest.assigned, latest.entry)
  }
}
