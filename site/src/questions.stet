// The changes that she has to agree to first. A question may be left open while another tab goes
// on, so each takes the paddler as she was when it was asked, and may be refused.
import widgets/dialog
import ./party { Outdated, Paddler, Party }
import ./saved
import ./session { Seeds }

// Who the latest question was about, and why, if agreeing to it did nothing.
var refusal: (Text, Outdated)? = none

pub fn remove_paddler(asked: Paddler) {
  save_unless_outdated(asked, it => it.remove(asked))
  session.catch_up_and_save()
}

pub fn clear_logbook(asked: Paddler) {
  save_unless_outdated(asked, it => it.clear_logbook(asked))
  session.catch_up_and_save()
}

pub fn give_up(asked: Paddler) {
  save_unless_outdated(asked, it => it.give_up(asked))
  session.catch_up_and_save()
}

pub fn begin_checkout(asked: Paddler) {
  seed = Seeds.next()
  was_accepted = save_unless_outdated(asked, it => it.begin_checkout(asked, seed))
  if was_accepted { session.next_lake() } else { session.catch_up_and_save() }
}

// Returns false if the question was outdated, and then has the page say why.
fn save_unless_outdated(
  asked: Paddler,
  change: pure fn(edit Party) fails Outdated,
) -> ignorable Bool {
  saved.party_slot.change(it => change(edit it)) catch why {
    @refusal = (asked.name, why)
    return false
  }

  true
}

pub view NothingChanged() {
  (name, why) = @refusal else return

  <dialog.AlertDialog
    class="outdated"
    aria-labelledby="outdated"
    aria-describedby="why"
    on.close={@refusal = none}
  >
    <h2 id="outdated">"Nothing was changed"</h2>
    <p id="why">
      match why {
        :has_begun => "{name} has begun a checkout since that question was asked."
        :has_passed => "{name} has become “Ready” since that question was asked."
      }
    </p>
    <footer>
      <button class="primary" on.click={@refusal = none}>"OK"</button>
    </footer>
  </dialog.AlertDialog>
}
