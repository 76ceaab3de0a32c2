// A browser has no lock on its storage, so when windows save together, as a change of turn makes
// them, the last one overwrites the rest. Each of those then adds its crossing again.
import ./logbook { Entry }
import ./party { Assignment, Paddler }
import ./saved

// A crossing that this window has saved, with its paddler as that left her.
data Receipt { assigned: Assignment, entry: Entry, paddler: Paddler, saved_at: Moment }

// Windows hear of each other's saves within milliseconds, so a save that comes this much later
// isn't racing with ours.
const longest_race = 10s

var receipt: Receipt? = none

pub fn save_crossing(assigned: Assignment, entry: Entry) {
  saved.party_slot.change(it => it.record(assigned, entry))
  paddler = saved.paddlers.first_where(it => it.id == assigned.paddler) else return
  @receipt = Receipt { assigned, entry, paddler, saved_at: Clock.now() }
}

pub fn save_again_if_lost() {
  latest = @receipt else return
  kept = saved.party_slot.found else return
  if Clock.now() - latest.saved_at < longest_race and kept.has_lost(latest.paddler, latest.entry) {
    save_crossing(latest.assigned, latest.entry)
  }
}
