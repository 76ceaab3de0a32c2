// What the page does when it can't read what's saved.
import widgets/dialog
import ./logbook { Logbook }
import ./party { Party }
import ./saved
import ./session

pub live is_damaged = saved.party_slot.is_unreadable
  or (saved.party_slot.found is none and saved.earlier_slot.is_unreadable)

pub fn start_afresh() {
  // Another tab may have done it already, while this one was asleep.
  saved.party_slot.read_again()
  if not @is_damaged { return }

  // New ids keep other tabs from taking this party for the old one. They also set it apart from the
  // slot's default, which the slot wouldn't save over damaged text.
  fresh = Party(Logbook {}, first_id: 2 + Random.below(1_000_000_000))
  saved.party_slot.set(fresh)

  // The slot keeps the damaged text as well, so without room for both, that has to go first.
  if saved.party_slot.has_failed {
    _ = Storage.set(:local, saved.party_key, none)
    saved.party_slot.set(fresh)
  }

  session.next_lake()
}

// Escape doesn't close this, since nothing can be saved until she has started afresh.
pub view Damage() {
  <dialog.AlertDialog aria-labelledby="damage" on.close={}>
    <h2 id="damage">"What’s saved here is damaged"</h2>
    <p>
      "The party and its logbooks can’t be read, so the page has to begin again with Paddler 1."
    </p>
    <footer>
      <button class="primary" on.click={start_afresh()}>"Start afresh"</button>
    </footer>
  </dialog.AlertDialog>
}
