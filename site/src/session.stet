// The lake in hand, and what she can do on it.
import ./compass { Compass }
import ./damage
import ./drill { Drill }
import ./pointer
import ./races
import ./saved

// A seed settles the whole lake, so a test that provides one knows what the page should draw.
pub port Seeds {
  next() -> Int
}

pub data RandomSeeds {}

pub RandomSeeds is Seeds {
  fn next(self) -> Int { Random.below(1_000_000_000) }
}

// These two are replaced together for each new lake.
var assigned = saved.party_slot.value.next_assignment()
pub var current = Drill(@assigned.lesson, Seeds.next(), leg: @assigned.leg)

pub live kind_of_try = @current.kind
pub live has_hints = @kind_of_try.has_hints()

// Whatever else moves the compass or changes the stage ends a drag or a demonstration, either of
// which would fight with it.
pub fn interrupt() {
  pointer.let_go()
  demonstrate.stop()
}

pub action demonstrate() {
  skip if running

  if not @has_hints { return }
  pointer.let_go()
  if @current.stage() == some(:edge) { @current.set_on_canoe() }
  while @current.demonstrate() { await sleep(25ms) }
}

pub fn move_compass(moved: Compass) { @current.move_compass(moved) }

pub fn nudge(degrees: Int) {
  interrupt()
  @current.nudge(degrees)
}

pub fn set_on_canoe() {
  interrupt()
  @current.set_on_canoe()
}

pub fn advance() {
  interrupt()
  @current.advance()
}

pub fn go_back() {
  interrupt()
  @current.go_back()
}

// Neither kind of practice is allowed until her checkout has ended.
pub fn retry() {
  if saved.is_checking { return }
  @current.retry()
  scroll_to_start()
}

pub fn carry_on() {
  if saved.is_checking { return }
  @current = @current.carried_on() else return
  scroll_to_start()
}

pub fn next_lake() {
  interrupt()
  @assigned = saved.party_slot.value.next_assignment()
  @current = Drill(@assigned.lesson, Seeds.next(), leg: @assigned.leg)
  scroll_to_start()
}

// On a phone held sideways, the panel scrolls by itself.
fn scroll_to_start() {
  Window.scroll_into_view("map")
  Window.scroll("panel", 0, 0)
}

// Lands a canoe that's under way.
pub fn land_and_save() {
  entry = @current.land() else return
  if not damage.is_damaged { races.save_crossing(@assigned, entry) }
}

pub fn give_turn(id: Int) {
  // Other windows save as soon as they hear of the turn, so this crossing has to reach them first.
  land_and_save()
  saved.party_slot.change(it => it.give_turn(id))
  catch_up_and_save()
}

// Once the party has changed, here or in another tab, the lake may no longer be the one to show.
// This saves any crossing that would otherwise be lost: the last one, if the change overwrote it,
// and one that's under way on a lake which has to go.
pub fn catch_up_and_save() {
  races.save_again_if_lost()
  if is_lake_due() { return }
  land_and_save()
  next_lake()
}

// Once her canoe has left, she keeps the lake even if her checkout has moved on, as her own landing
// makes it do.
fn is_lake_due() -> Bool {
  due = saved.party_slot.value.next_assignment()
  not damage.is_damaged
    and due.paddler == @assigned.paddler
    and (due.leg == @current.kind.leg() or @current.stage() is none)
}
