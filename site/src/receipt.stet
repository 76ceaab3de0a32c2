// How a window can tell that another one has saved over its crossing.
import ./logbook { Entry }
import ./party { Assignment, Paddler, Party }

pub type Receipt {
  pub readonly assigned: Assignment,
  pub readonly entry: Entry,
  number: Int,  // The crossing's number in her logbook, counting from 1.
  times_cleared: Int,
}

// The paddler is as she was just after this crossing was recorded.
pub fn Receipt.new(assigned: Assignment, take entry: Entry, paddler: Paddler) -> Receipt {
  Receipt {
    assigned,
    entry,
    number: paddler.book.crossings(),
    times_cleared: paddler.times_cleared,
  }
}

// Whether the crossing has gone from her logbook for no good reason.
pub fn Receipt.is_lost_from(self, party: Party) -> Bool {
  now = party.paddlers.first_where(it => it.id == @assigned.paddler) else return false
  was_cleared = now.times_cleared != @times_cleared

  // A full logbook forgets its oldest first, so those that have gone are numbers 1 to `forgotten`.
  was_pushed_out = @number <= now.book.forgotten
  not was_cleared and not was_pushed_out and not now.book.entries.any(it => @is_for(it))
}

// No two lakes are alike, so the entry tells which it is. Recording it may have labeled it.
fn Receipt.is_for(self, logged: Entry) -> Bool {
  Entry { ..logged, is_checkout: @entry.is_checkout } == @entry
}
