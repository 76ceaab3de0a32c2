// The instructions and the buttons for the stage that she's at.
import icons { Icon }
import widgets/shortcuts
import ./marking { Stage }
import ./session
import ./words

table heading(stage: Stage) -> Str {
  :edge       => "Lay the edge on the line"
  :ring       => "Turn the ring to north"
  :correction => "Correct for declination"
}

table next_label(stage: Stage) -> Str {
  :edge       => "The edge is set"
  :ring       => "The ring is set"
  :correction => "Paddle"
}

// Each command's id is how many degrees it nudges by.
pub fn keys() -> List<shortcuts.Command<Int>> {
  [
    shortcuts.Command { id: -10, label: "Ten degrees back", keys: "shift+left" },
    shortcuts.Command { id: -1, label: "One degree back", keys: "left" },
    shortcuts.Command { id: 1, label: "One degree on", keys: "right" },
    shortcuts.Command { id: 10, label: "Ten degrees on", keys: "shift+right" },
  ]
}

pub view Coach(stage: Stage) {
  <section class="coach" aria-label="What to do">
    <ol class="steps">
      for step in Stage.all {
        <li
          class.is-done={step.number < stage.number}
          aria-current={if step == stage { "step" } else { "false" }}
        >
          {step.title}
        </li>
      }
    </ol>
    <h2 aria-live="polite">{heading(stage)}</h2>
    match stage {
      :edge => <EdgeHelp/>
      :ring => <RingHelp/>
      :correction => <CorrectionHelp/>
    }
    <Nudges stage={stage}/>
    if session.has_hints {
      <p id="cost-of-help" class="cost">"“Show me” counts as a miss for this stage."</p>
    }
    <div class="actions">
      // This is drawn even at the first stage, so that Show me never slides under the pointer.
      <button disabled={stage == :edge} on.click={session.go_back()}>
        <Icon name={icons.arrow_left}/>"Back"
      </button>
      if session.has_hints {
        <button aria-describedby="cost-of-help" on.click={session.demonstrate()}>"Show me"</button>
      }
      // A double click or a held key would otherwise pass over the next stage.
      <button
        class="primary"
        on.click={if event.click_count <= 1 { session.advance() }}
        on.keydown={if event.repeat and event.key == "Enter" { event.prevent_default() }}
      >
        {next_label(stage)}
        <Icon name={icons.arrow_right}/>
      </button>
    </div>
    <p class="keys">
      <shortcuts.KeyCaps keys="left"/>" "<shortcuts.KeyCaps keys="right"/>
      " adjust by 1°, or by 10° with Shift."
    </p>
  </section>
}

view Hint(children: view()) {
  if session.has_hints { <p>children()</p> }
}

view EdgeHelp() {
  <Hint>
    "Drag the compass until an orange edge catches on the canoe. Then swing it by a green handle "
    "until that edge lies along the pencil line, with the arrow pointing "
    <strong>"toward the portage"</strong>
    "."
  </Hint>
  <button class="wide" on.click={session.set_on_canoe()}>
    <Icon name={icons.pin}/>"Put an edge on the canoe"
  </button>
}

view RingHelp() {
  <Hint>
    "Drag the black ring round until the lines inside it run with the map’s blue lines, and its "
    <strong>"N points up the map"</strong>
    ". Ignore the needle: the map isn’t lying with its north to the north."
  </Hint>
  <dl class="figures">
    <div class="main">
      <dt>"The ring reads"</dt><dd>{session.current.compass.reading.label()}</dd>
    </div>
  </dl>
}

view CorrectionHelp() {
  live attempt = session.current.attempt()

  <Hint>
    "The map uses true north, but in the canoe you’ll follow the needle. Change the reading to allow "
    "for the gap: "
    <strong>"subtract east, add west"</strong>
    "."
  </Hint>
  <dl class="figures">
    <div><dt>"From the map"</dt><dd>{@attempt.reading.label()}</dd></div>
    <div><dt>"Declination"</dt><dd>{words.declination(@attempt.declination)}</dd></div>
    <div class="main"><dt>"You’ll steer"</dt><dd>{@attempt.steered.label()}</dd></div>
  </dl>
}

view Nudges(stage: Stage) {
  <div class="nudges" role="group" aria-label="Fine adjustment">
    for degrees in [-10, -1, 1, 10] {
      <button aria-label={nudge_label(stage, degrees)} on.click={session.nudge(degrees)}>
        if stage == :correction {
          {words.signed(degrees)}
        } else {
          <Icon name={if degrees > 0 { icons.rotate_cw } else { icons.rotate_ccw }}/>
          "{degrees.abs()}°"
        }
      </button>
    }
  </div>
}

fn nudge_label(stage: Stage, degrees: Int) -> Text {
  if stage == :correction {
    return "{if degrees > 0 { "Add" } else { "Subtract" }} {degrees.abs()}°"
  }

  "Turn {degrees.abs()}° {if degrees > 0 { "clockwise" } else { "counterclockwise" }}"
}
