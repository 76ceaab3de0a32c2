// A map and compass drill. README.md says how the files fit together.
import icons { Icon }
import widgets/dialog
import widgets/shortcuts
import ./board { Board }
import ./coach { Coach }
import ./debrief { Debrief, Underway }
import ./history { History }
import ./progress { Progress }
import ./session

with session.Seeds = session.RandomSeeds {}

// The logbook changes only when the canoe lands, or when she has agreed to clear it.
claim never uses Storage.set except [session.paddle, session.clear_logbook]
claim before session.clear_logbook() { dialog.confirm returned true }

view Page() {
  var shows_logbook = false
  var listener = shortcuts.Listener()

  <main
    class="desk"
    on.keydown={if @listener.press(event, coach.keys()) is some(degrees) { session.nudge(degrees) }}
  >
    <header class="masthead">
      <h1>"Bearings Across the Lake"</h1>
      <p>"Take a bearing, and see where it lands you."</p>
      <button class="small" on.click={@shows_logbook = true}>
        <Icon name={icons.book_open}/>"Logbook"
      </button>
    </header>
    <Board/>
    <div id="panel" class="panel" tabindex="-1">
      match session.current.phase {
        :setting(stage) => <Coach stage={stage}/>
        :paddling => <Underway drill={session.current}/>
        :landed => <Debrief drill={session.current}/>
      }
      <Progress/>
    </div>
    if @shows_logbook { <History on.close={@shows_logbook = false}/> }
    <dialog.ConfirmDialog/>
  </main>
}
