// A browser has no lock on its storage, so when windows save together, as a change of turn makes
// them, the last one overwrites the rest. Each of those then adds its crossing again.
import ./logbook { Entry }
import ./party { Assignment }
import ./receipt { Receipt }
import ./saved

// Windows hear of each other's saves within milliseconds, so a save that comes this much later
// isn't racing with ours.
const longest_race = 10s

// The last crossing that this window saved, and when it did.
var last_saved: (Receipt, Moment)? = none

pub fn save_crossing(assigned: Assignment, entry: Entry) {
  saved.party_slot.change(it => it.record(assigned, entry))
  paddler = saved.paddlers.first_where(it => it.id == assigned.paddler) else return
  @last_saved = (Receipt(assigned, entry, paddler), Clock.now())
}

pub fn save_again_if_lost() {
  (crossing, saved_at) = @last_saved else return
  kept = saved.party_slot.found else return
  if Clock.now() - saved_at < longest_race and crossing.is_lost_from(kept) {
    save_crossing(crossing.assigned, crossing.entry)
  }
}
