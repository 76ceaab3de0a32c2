// A map and compass drill. README.md says how the files fit together.
import avatar { Avatar }
import icons { Icon }
import widgets/dialog
import widgets/shortcuts
import ./board { Board }
import ./coach { Coach }
import ./damage { Damage }
import ./debrief { Debrief, Underway }
import ./examiner { Examiner }
import ./history { History }
import ./progress { Progress }
import ./questions { NothingChanged }
import ./races
import ./roster { Roster }
import ./saved
import ./session

with session.Seeds = session.RandomSeeds {}

// Only these save anything, and those that forget a logbook or a standing wait until she has
// agreed.
claim never uses Storage.set except [
  races.save_crossing,
  saved.add_paddler,
  saved.rename_paddler,
  session.give_turn,
  questions.clear_logbook,
  questions.remove_paddler,
  questions.begin_checkout,
  questions.give_up,
  damage.start_afresh,
]

claim before questions.clear_logbook(_) { dialog.confirm returned true }
claim before questions.remove_paddler(_) { dialog.confirm returned true }
claim before questions.begin_checkout(_) { dialog.confirm returned true }
claim before questions.give_up(_) { dialog.confirm returned true }

view Page() {
  var shows_logbook = false
  var shows_party = false
  var listener = shortcuts.Listener()

  <main
    class="desk"
    on.keydown={if @listener.press(event, coach.keys()) is some(degrees) { session.nudge(degrees) }}
  >
    <header class="masthead">
      <h1>"Bearings Across the Lake"</h1>
      <p>"Take a bearing, and see where it lands you."</p>
      <div class="turn">
        <Avatar name={saved.whose_turn.name} aria-hidden="true"/>
        <strong role="status">"{saved.whose_turn.name}’s turn"</strong>
      </div>
      <button class="small" on.click={@shows_party = true}>
        <Icon name={icons.users}/>"Party"
      </button>
      <button class="small" on.click={@shows_logbook = true}>
        <Icon name={icons.book_open}/>"Logbook"
      </button>
    </header>
    <Board/>
    <div id="panel" class="panel" tabindex="-1">
      if examiner.comes_first { <Examiner/> }
      match session.current.phase {
        :setting(stage) => <Coach stage={stage}/>
        :paddling => <Underway drill={session.current}/>
        :landed => <Debrief drill={session.current}/>
      }
      <Progress/>
      if not examiner.comes_first { <Examiner/> }
    </div>
    if @shows_party { <Roster on.close={@shows_party = false}/> }
    if @shows_logbook { <History on.close={@shows_logbook = false}/> }
    <dialog.ConfirmDialog/>
    <NothingChanged/>
    if damage.is_damaged { <Damage/> }
  </main>
}
