// A map and compass drill. README.md says how the files fit together.
import ./board { Board }
import ./coach { Coach }
import ./debrief { Debrief, Underway }
import ./progress { Progress }
import ./session

view Page() {
  <main class="desk">
    <header class="masthead">
      <h1>"Bearings Across the Lake"</h1>
      <p>"Take a bearing to the portage, and see where it lands you."</p>
    </header>
    <Board/>
    <div class="panel" tabindex="-1">
      match session.current.phase {
        :setting(stage) => <Coach stage={stage}/>
        :paddling => <Underway drill={session.current}/>
        :landed => <Debrief drill={session.current}/>
      }
      <Progress/>
    </div>
  </main>
}
