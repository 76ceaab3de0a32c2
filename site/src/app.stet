// A map and compass drill. README.md says how the files fit together.
import avatar { Avatar }
import icons { Icon }
import widgets/dialog
import widgets/shortcuts
import ./board { Board }
import ./coach { Coach }
import ./debrief { Debrief, Underway }
import ./examiner { Examiner }
import ./history { History }
import ./party { Outdated }
import ./progress { Progress }
import ./roster { Roster }
import ./session

with session.Seeds = session.RandomSeeds {}

// Only these save anything, and those that forget a logbook or a standing wait until she has
// agreed.
claim never uses Storage.set except [
  session.save_crossing,
  session.clear_logbook,
  session.start_afresh,
  session.add_paddler,
  session.rename_paddler,
  session.remove_paddler,
  session.give_turn,
  session.begin_checkout,
  session.give_up,
]

claim before session.clear_logbook(_) { dialog.confirm returned true }
claim before session.remove_paddler(_) { dialog.confirm returned true }
claim before session.begin_checkout(_) { dialog.confirm returned true }
claim before session.give_up(_) { dialog.confirm returned true }

view Page() {
  var shows_logbook = false
  var shows_party = false
  var listener = shortcuts.Listener()

  live is_checkout_first = session.is_checking or session.assigned.leg is not none

  <main
    class="desk"
    on.keydown={if @listener.press(event, coach.keys()) is some(degrees) { session.nudge(degrees) }}
  >
    <header class="masthead">
      <h1>"Bearings Across the Lake"</h1>
      <p>"Take a bearing, and see where it lands you."</p>
      <div class="turn">
        <Avatar name={session.whose_turn.name} aria-hidden="true"/>
        <strong role="status">"{session.whose_turn.name}’s turn"</strong>
      </div>
      <button class="small" on.click={@shows_party = true}>
        <Icon name={icons.users}/>"Party"
      </button>
      <button class="small" on.click={@shows_logbook = true}>
        <Icon name={icons.book_open}/>"Logbook"
      </button>
    </header>
    <Board/>
    <div id="panel" class="panel" tabindex="-1">
      if @is_checkout_first { <Examiner/> }
      match session.current.phase {
        :setting(stage) => <Coach stage={stage}/>
        :paddling => <Underway drill={session.current}/>
        :landed => <Debrief drill={session.current}/>
      }
      <Progress/>
      if not @is_checkout_first { <Examiner/> }
    </div>
    if @shows_party { <Roster on.close={@shows_party = false}/> }
    if @shows_logbook { <History on.close={@shows_logbook = false}/> }
    <dialog.ConfirmDialog/>
    if session.outdated is some((name, why)) { <NothingChanged name={name} why={why}/> }
    if session.is_damaged { <Damage/> }
  </main>
}

view NothingChanged(name: Str, why: Outdated) {
  <dialog.AlertDialog
    class="outdated"
    aria-labelledby="outdated"
    aria-describedby="why"
    on.close={session.dismiss_outdated()}
  >
    <h2 id="outdated">"Nothing was changed"</h2>
    <p id="why">
      match why {
        :has_begun => "{name} has begun a checkout since that question was asked."
        :has_passed => "{name} has become “Ready” since that question was asked."
      }
    </p>
    <footer>
      <button class="primary" on.click={session.dismiss_outdated()}>"OK"</button>
    </footer>
  </dialog.AlertDialog>
}

// Escape doesn't close this, since nothing can be saved until she has started afresh.
view Damage() {
  <dialog.AlertDialog aria-labelledby="damage" on.close={}>
    <h2 id="damage">"What’s saved here is damaged"</h2>
    <p>
      "The party and its logbooks can’t be read, so the page has to begin again with Paddler 1."
    </p>
    <footer>
      <button class="primary" on.click={session.start_afresh()}>"Start afresh"</button>
    </footer>
  </dialog.AlertDialog>
}
