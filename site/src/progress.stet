// How each stage has gone lately, and why this crossing was picked.
import icons { Icon }
import ./lesson { Lesson }
import ./logbook { Logbook }
import ./marking { Stage }
import ./saved
import ./session
import ./try_kind { TryKind }

table purpose(kind: Lesson) -> Str {
  :open_water  => "open water, in any direction. Miss a stage, and later lakes will exercise it."
  :narrows     => "a long line through the narrows, where a sloppy edge can run you aground."
  :about_face  => "a line to the south. Watch which way the arrow points."
  :fine_ring   => "the narrows. Set the ring with care."
  :upside_down => "a line to the south. Watch which way the ring’s N points."
  :far_east    => "a large east declination, with a correction that passes through north."
  :far_west    => "a large west declination, with a correction that passes through north."
}

table practice_note(kind: TryKind) -> Str? {
  :first_try or :checkout(_) => none
  :second_try                => some("you’ve seen an answer, so this try won’t go in your logbook.")
  :carrying_on               => some("carrying on won’t go in your logbook.")
}

const untold = "part of your checkout, so there are no hints."

pub view Progress() {
  <section aria-label="Your progress">
    <h3>"Your last {logbook.memory} crossings"</h3>
    <ul class="stages">
      for stage in Stage.all { <Record book={saved.book} stage={stage}/> }
    </ul>
    <p class="lesson">
      if session.current.phase == :landed {
        <strong>"The next lake: "</strong>
        {if saved.is_checking { untold } else { purpose(lesson.choose(saved.book)) }}
      } else {
        <strong>"This lake: "</strong>
        match session.kind_of_try {
          :first_try | :second_try => "{purpose(session.current.lesson)}"
          :checkout(_) => "{untold}"
          :carrying_on => "you’re carrying on after a miss, with a new bearing to the same portage."
        }
      }
    </p>
    if practice_note(session.kind_of_try) is some(note) {
      <p class="lesson" role="status"><strong>"Practice: "</strong>{note}</p>
    }
  </section>
}

view Record(book: Logbook, stage: Stage) {
  live results = book.latest(logbook.memory).map(entry => entry.attempt.is_accurate(stage))
  live summary = "{stage.title}: {@results.count(is_good => is_good)} of {@results.size} accurate"

  <li>
    <span>{stage.title}</span>
    if book.weak_stage() == some(stage) { <span class="badge warning">"Weak stage"</span> }
    <span class="dots" role="img" aria-label={@summary}>
      for index in 0..logbook.memory {
        match @results.get(index) {
          some(true) => <span class="hit"><Icon name={icons.check}/></span>
          some(false) => <span class="miss"><Icon name={icons.x}/></span>
          none => <span></span>
        }
      }
    </span>
  </li>
}
