// The party as the browser keeps it, which all of its tabs share.
import storage
import ./logbook { Logbook }
import ./party { Party, Refusal }
import ./session

pub const party_key = "party"

// The one logbook from before there were parties. It's never written, and only counts until a party
// has been saved. The party has its own key, so that a tab with the old page can't overwrite it.
pub live earlier_slot = storage.slot("logbook", Logbook {})

// A claim in app.stet lists the functions that may change this.
pub live party_slot = storage.slot(
  party_key,
  Party(@earlier_slot.value),
  on.outside_change: session.catch_up_and_save(),
)

pub live paddlers = @party_slot.value.paddlers
pub live whose_turn = @party_slot.value.whose_turn()
pub live book = @whose_turn.book
pub live is_checking = @whose_turn.standing() is :checking(_)

pub fn add_paddler(name: Str) -> Refusal? {
  @party_slot.change(it => it.add(name)) catch refusal { return refusal }
  none
}

pub fn rename_paddler(id: Int, name: Str) -> Refusal? {
  @party_slot.change(it => it.rename(id, name)) catch refusal { return refusal }
  none
}
