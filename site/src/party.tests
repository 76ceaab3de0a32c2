import ./samples { clean, clean_but, landed, logbook_of, names_in, party_of, reversed_edge }
import ./samples { sloppy_edge }

test "a party has from 1 to 12 paddlers" {
  var party = party_of(List.filled_by(12, n => "{n}"))
  expect party.add("Thirteenth") fails Refusal.full
  for paddler in copy party.paddlers { party.remove(paddler) }
  expect names_in(party) == ["11"]
}

test "removing a paddler leaves the turn, unless it was hers, when the first one gets it" {
  (removed, next) = each((1, "C"), (2, "C"), (3, "A"), (4, "C"))
  var party = party_of(["A", "B", "C", "D"])
  party.give_turn(3)
  party.remove(party.paddlers[removed - 1])
  expect party.whose_turn().name == next
}

test "a crossing goes to the paddler who was given the lake, or to nobody if she has gone" {
  entry = logbook_of([sloppy_edge]).entries[0]
  var party = party_of(["Bow", "Stern"])
  party.give_turn(2)
  assigned = party.next_assignment()
  party.give_turn(1)
  party.record(assigned, entry)
  expect party.paddlers.map(paddler => paddler.book.entries.size) == [0, 1]

  party.remove(party.paddlers[1])
  party.add("Stern")
  party.record(assigned, entry)
  expect party.paddlers.map(paddler => paddler.book.entries.size) == [0, 0]
}

test "ordinary drills never change her standing, even once the checkout has left her logbook" {
  var party = party_of(["Bow"])
  party.begin_checkout(party.whose_turn(), 0)
  for _ in 0..5 { party.record(party.next_assignment(), landed(clean)) }

  for _ in 0..101 { party.record(party.next_assignment(), landed(reversed_edge)) }

  reloaded = json.decode<Party>(json.encode(party))
  expect reloaded.whose_turn().standing() == :ready
  expect not reloaded.whose_turn().book.entries.any(entry => entry.is_checkout)
}

type Seat = Int where 0 <= it <= 2
type Run = Int where 1 <= it <= 5
type Work = right | sloppy | helped | lost

type Deed = begin | give_up | clear

// A lake that's held is landed later, and a question that's asked is agreed to later, as they might
// be in a second tab.
type Step = turn(Seat) | do(Deed) | run(Run) | cross(Work) | hold | land_held | ask | agree(Deed)

// Returns whether it was allowed.
fn agree(edit party: Party, asked: Paddler, deed: Deed) -> Bool {
  {
    match deed {
      :begin => party.begin_checkout(asked, 0)
      :give_up => party.give_up(asked)
      :clear => party.clear_logbook(asked)
    }
  } catch _ {
    return false
  }

  true
}

fn entry_for(work: Work) -> Entry {
  match work {
    :right => landed(clean)
    :sloppy => landed(clean_but(edge: 4))
    :helped => landed(clean_but(shown: [:edge]))
    :lost => Entry { ..landed(clean_but(edge: 8)), found_portage: false }
  }
}

// One paddler, by the rules that README.md gives for the party and the checkout.
data Model {
  crossings: Int = 0,
  labeled: Int = 0,
  state: Text = "not checked",
  done: Int = 0,
  sloppy: Int = 0,
  begun: Int = 0,
}

fn Model.do(edit self, deed: Deed) {
  match deed {
    :begin => self = Model { ..self, state: "checking", done: 0, sloppy: 0, begun: @begun + 1 }
    :give_up => if @state == "checking" { @state = "not yet" }
    :clear => self = Model { begun: @begun }
  }
}

fn Model.cross(edit self, work: Work) {
  @crossings += 1
  if @state != "checking" { return }
  @labeled += 1
  @done += 1
  if work == :sloppy { @sloppy += 1 }
  if work is :helped | :lost or @sloppy > 1 {
    @state = "not yet"
  } else if @done == 5 {
    @state = "ready"
  }
}

test "a party agrees with a plain model, whatever its paddlers do in turn" (steps: List<Step>) {
  var party = party_of(["Bow", "Duffer", "Stern"])
  var models = List.filled(3, Model {}), turn = 0
  var held = party.next_assignment(), holder = 0, is_held_awaited = false
  var asked = copy party.whose_turn(), asker = 0, as_asked = Model {}
  for step in [Step.do(:begin)] + steps {
    before = copy models[holder]
    match step {
      :turn(seat) => {
        party.give_turn(seat + 1)
        turn = seat
      }
      :do(deed) => {
        now = copy party.whose_turn()
        expect agree(edit party, now, deed)
        models[turn].do(deed)
      }
      :ask => (asked, asker, as_asked) = (party.whose_turn(), turn, models[turn])
      :agree(deed) => {
        is_newly_ready = models[asker].state == "ready" and as_asked.state != "ready"
        is_current = models[asker].begun == as_asked.begun and not is_newly_ready
        expect agree(edit party, asked, deed) == is_current
        if is_current { models[asker].do(deed) }
      }
      :run(count) => for _ in 0..count {
        party.record(party.next_assignment(), entry_for(:right))
        models[turn].cross(:right)
      }
      :cross(work) => {
        party.record(party.next_assignment(), entry_for(work))
        models[turn].cross(work)
      }
      :hold => {
        (held, holder) = (party.next_assignment(), turn)
        is_held_awaited = models[turn].state == "checking"
        continue
      }
      :land_held => {
        party.record(held, entry_for(:right))
        if is_held_awaited { models[holder].cross(:right) } else { models[holder].crossings += 1 }
      }
    }

    if models[holder] != before { is_held_awaited = false }
    for seat, model in models {
      paddler = party.paddlers[seat]
      expect paddler.book.forgotten + paddler.book.entries.size == model.crossings
      if model.crossings <= 100 {
        expect paddler.book.entries.count(entry => entry.is_checkout) == model.labeled
      }

      expect match paddler.standing() {
        :not_checked => model.state == "not checked"
        :checking(done) => model.state == "checking" and model.done == done
        :not_yet(_) => model.state == "not yet"
        :ready => model.state == "ready"
      }
    }
  }

  expect json.try_decode<Party>(json.encode(party)) == party
}
