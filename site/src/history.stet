// The logbook, as a table in a dialog.
import fields
import extra/data_table
import widgets/dialog
import ./logbook { Logbook }
import ./marking { Attempt, Stage }
import ./questions
import ./saved
import ./words

data Row {
  number: Int,
  lake: Text,
  edge: Text,
  ring: Text,
  correction: Text,
  landing: Text,
  is_checkout: Bool,
}

Row is fields.Fields

fn rows_of(book: Logbook) -> List<Row> {
  List.filled_by(book.entries.size, index => {
    entry = book.entries[index]
    Row {
      number: book.forgotten + index + 1,
      lake: entry.lake,
      edge: mark(entry.attempt, :edge),
      ring: mark(entry.attempt, :ring),
      correction: mark(entry.attempt, :correction),
      landing: if entry.found_portage {
        "Portage"
      } else {
        "{entry.meters_off.with_commas()} m off"
      },
      is_checkout: entry.is_checkout,
    }
  })
}

fn mark(attempt: Attempt, stage: Stage) -> Text {
  title = attempt.verdict(stage).title
  if attempt.is_accurate(stage) { title } else { "{title}, {words.signed(attempt.error(stage))}" }
}

pub view History(on.close) {
  live has_labels = saved.book.entries.any(entry => entry.is_checkout)
  live is_blank = saved.book.entries.is_empty() and saved.whose_turn.checkout is none
  live columns = [
    data_table.column("number", "No.", width: 72, numeric: true),
    data_table.column("lake", "Lake", width: if @has_labels { 310 } else { 220 }),
    data_table.column("edge", "Edge", width: 175),
    data_table.column("ring", "Ring", width: 235),
    data_table.column("correction", "Correction", width: 165),
    data_table.column("landing", "Landing", sortable: false, width: 115),
  ]
  live table = data_table.table(
    rows_of(saved.book),
    row => "{row.number}",
    @columns,
    default_sort: "-number",
    is_paged: false,
  )

  <dialog.Dialog
    class="logbook"
    class.has-labels={@has_labels}
    aria-label="Logbook"
    on.close={on.close()}
  >
    <h2>"{saved.whose_turn.name}’s logbook"</h2>
    <p class="tally">{tally(saved.book)}</p>
    if not saved.book.entries.is_empty() {
      <data_table.Table table={@table} label="Crossings" style.max-height="55dvh">
        view cell(row, field) {
          text = @table.cell_text(row, field)
          is_mistake = Stage.from_name(field) is not none and text != marking.Verdict.accurate.title
          <span class.danger={is_mistake}>{text}</span>
          if field == "lake" and row.is_checkout {
            " "<small class="badge hue-1">"Checkout"</small>
          }
        }
      </data_table.Table>
    }
    <footer>
      <button disabled={@is_blank} on.click={await ask_to_clear()}>"Clear the logbook"</button>
      <button class="primary" autofocus on.click={on.close()}>"Close"</button>
    </footer>
  </dialog.Dialog>
}

fn tally(book: Logbook) -> Text {
  if book.entries.is_empty() {
    return "Nothing yet. Each crossing that you finish goes here, unless it’s a second try."
  }

  found = book.entries.count(entry => entry.found_portage)
  clean = book.entries.count(entry => entry.attempt.is_clean())
  span = "{if book.forgotten > 0 { "your last " } else { "" }}{book.entries.size.with_noun("crossing", "crossings")}"
  "Out of {span}, {found} found the portage, and {clean} had every stage right."
}

fn ask_to_clear() {
  // Another tab may change the turn or her checkout while she's being asked.
  asked = saved.whose_turn
  is_sure = await dialog.confirm(
    "Clear {asked.name}’s logbook?",
    detail: "This forgets every crossing, and your weak stage and standing with them.",
    accept: "Clear it",
    is_destructive: true,
  )
  if is_sure { questions.clear_logbook(asked) }
}
