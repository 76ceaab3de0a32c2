// What the panel says once the canoe has set off.
import icons { Icon }
import ./bearing { Bearing }
import ./compass { Compass }
import ./drill { Drill }
import ./instrument { Instrument }
import ./marking { Attempt, Stage }
import ./saved
import ./session
import ./vector { Vector }
import ./words

pub view Underway(drill: Drill) {
  live in_hand = Compass { center: Vector {}, plate: Bearing(0), reading: drill.attempt().steered }

  <section>
    <h2>"Paddling on {@in_hand.reading.label()}"</h2>
    <div class="in-hand">
      <svg viewBox="-120 -235 240 350" aria-hidden="true">
        <Instrument lying={@in_hand} needle={@in_hand.ring_north().degrees} stage={none}/>
      </svg>
      <p>
        "You lift the compass off the map, and turn the canoe until the red needle sits in the ring’s "
        "red arrow. Then you follow the yellow one."
      </p>
    </div>
  </section>
}

pub view Debrief(drill: Drill) {
  <section aria-label="Your marks">
    <hgroup>
      <h2 tabindex="-1" autofocus>{words.headline(drill)}</h2>
      <p class="outcome">{words.outcome(drill)}</p>
    </hgroup>
    <ol class="marks">
      for stage in Stage.all { <Mark attempt={drill.attempt()} stage={stage}/> }
    </ol>
    if drill.attempt().slips().size > 1 {
      <p class="key">"Purple tracks show where each mistake alone leads."</p>
    }
    <div class="actions">
      if not saved.is_checking {
        <button on.click={session.retry()}><Icon name={icons.undo_2}/>"Try it again"</button>
        if drill.can_carry_on() {
          <button on.click={session.carry_on()}>"Carry on from here"</button>
        }
      }
      <button class="primary" on.click={session.next_lake()}>
        "Next lake"
        <Icon name={icons.arrow_right}/>
      </button>
    </div>
  </section>
}

view Mark(attempt: Attempt, stage: Stage) {
  live is_good = attempt.is_accurate(stage)

  <li class.is-good={@is_good}>
    <Sketch attempt={attempt} stage={stage}/>
    <div class="verdict">
      <strong>"{stage.number}. {stage.title}"</strong>
      <span class="badge" class.success={@is_good} class.danger={not @is_good}>
        {attempt.verdict(stage).title}
      </span>
      <span class="error">{words.signed(attempt.error(stage))}</span>
    </div>
    <p>{words.explanation(attempt, stage)}</p>
  </li>
}

// The dashed line is what the stage called for, and the arrow is what she did. For the ring, they
// are the map's north and the ring's N.
view Sketch(attempt: Attempt, stage: Stage) {
  live wanted = if stage == :ring { 0 } else { Int(attempt.wanted(stage).degrees) }
  live given = if stage == :ring {
    -attempt.error(stage)
  } else {
    Int(attempt.given(stage).degrees)
  }

  <svg viewBox="-25 -25 50 50" aria-hidden="true">
    <circle r="24"/>
    <path class="wanted" d="M 0 22 V -17 m 0 -6 a 3 3 0 1 0 0.01 0" transform="rotate({@wanted})"/>
    <path class="given" d="M 0 12 V -15 m -4 6 l 4 -6 l 4 6" transform="rotate({@given})"/>
  </svg>
}
