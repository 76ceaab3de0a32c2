// The learner's past crossings, and the stage that they show to be weakest.
import json { Json }
import ./marking { Attempt, Stage }

const most_entries = 100

// A stage needs work until it has been right this many times in a row.
pub const streak_to_clear = 2

// Stages are compared over this many of the latest crossings.
pub const memory = 8

pub data Entry {
  lake: Text,
  attempt: Attempt,
  found_portage: Bool,
  meters_off: Int,
  is_checkout: Bool = false,
}

pub Entry is Json

// The entries are oldest first. Those that no longer fit are only counted.
pub data Logbook { entries: List<Entry> = [], forgotten: u32 = 0 }
pub Logbook is Json

pub fn Logbook.add(edit self, take entry: Entry) {
  spec dropped = if old @entries.size < 100 { 0 } else { 1 }
  claim @entries == (old @entries)[dropped..] + [entry]
  claim @forgotten == min(old @forgotten + dropped, u32.max_value())

  @entries.push(entry)
  if @entries.size > most_entries {
    _ = @entries.remove(0)
    @forgotten = @forgotten.checked_add(1) else @forgotten
  }
}

// How many she has made, including those that no longer fit.
pub fn Logbook.crossings(self) -> Int { @forgotten + @entries.size }

pub fn Logbook.latest(self, count: Size) -> [Entry] {
  claim result.size == min(count, @entries.size)
  claim result == @entries[@entries.size - result.size..]

  @entries[max(0, @entries.size - count)..]
}

pub fn Logbook.misses(self, stage: Stage, among: Size) -> Int {
  spec first = max(0, @entries.size - among)
  claim result == @entries[first..].count(entry => entry.attempt.verdict(stage) != :accurate)

  @latest(among).count(entry => not entry.attempt.is_accurate(stage))
}

// Whether she missed this stage so many crossings ago, where the latest is 1.
pub spec fn was_missed(logbook: Logbook, stage: Stage, ago: Int) -> Bool {
  1 <= ago <= logbook.entries.size
    and logbook.entries[logbook.entries.size - ago].attempt.verdict(stage) != :accurate
}

pub fn Logbook.needs_work(self, stage: Stage) -> Bool {
  claim result == (was_missed(self, stage, 1) or was_missed(self, stage, 2))

  @misses(stage, streak_to_clear) > 0
}

// Misses count for most, and one in the latest crossing breaks a tie.
fn Logbook.trouble(self, stage: Stage) -> Int { 2 * @misses(stage, memory) + @misses(stage, 1) }

// A tie goes to a miss in the latest crossing, and then to the earlier stage.
spec fn wins_tie(logbook: Logbook, winner: Stage, loser: Stage) -> Bool {
  is_fresh = was_missed(logbook, winner, 1)
  if is_fresh != was_missed(logbook, loser, 1) { is_fresh } else { winner.number < loser.number }
}

// Of the stages that need work, the one that's been missed most.
pub fn Logbook.weak_stage(self) -> Stage? {
  claim (result is none) == every stage: Stage { not @needs_work(stage) }
  claim if result is some(weak) {
    @needs_work(weak) and every stage: Stage {
      not @needs_work(stage) or @misses(stage, 8) <= @misses(weak, 8)
    }
  }

  claim if result is some(weak) {
    every stage: Stage {
      if stage != weak and @needs_work(stage) and @misses(stage, 8) == @misses(weak, 8) {
        wins_tie(self, weak, stage)
      }
    }
  }

  var weakest: Stage? = none
  for stage in Stage.all {
    if not @needs_work(stage) { continue }
    if weakest is some(other) and @trouble(other) >= @trouble(stage) { continue }
    weakest = stage
  }

  weakest
}

// A mistake in the latest crossing is never passed over.
pub proof fn a_fresh_mistake_is_drilled(logbook: Logbook) {
  claim if logbook.entries.last() is some(entry) and not entry.attempt.is_clean() {
    logbook.weak_stage() is not none
  }
}
