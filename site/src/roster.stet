// The party, as a table in a dialog, where paddlers join, leave and take their turns.
import avatar { Avatar }
import fields
import icons { Icon }
import extra/data_table
import widgets/dialog
import ./examiner { StandingBadge }
import ./party { Paddler, Refusal }
import ./questions
import ./saved
import ./session

data Row { id: Int, name: Text, crossings: Int, weak_stage: Text }
Row is fields.Fields

fn row_of(paddler: Paddler) -> Row {
  Row {
    id: paddler.id,
    name: paddler.name,
    crossings: paddler.book.crossings(),
    weak_stage: paddler.book.weak_stage()?.title else "None",
  }
}

pub view Roster(on.close) {
  var renaming: Row? = none

  live columns = [
    data_table.column("name", "Paddler", sortable: false),
    data_table.column("crossings", "Crossings", sortable: false, numeric: true),
    data_table.column("weak_stage", "Weak stage", sortable: false),
    data_table.column("standing", "Standing", sortable: false, has_data: false),
    data_table.actions_column("Actions", width: 230),
  ]
  live table = data_table.table(saved.paddlers.map(row_of), row => "{row.id}", @columns)

  <dialog.Dialog class="party" aria-label="The party" on.close={on.close()}>
    // Close is at the top, since a full party runs to several screens on a phone.
    <div class="heading">
      <h2>"The party"</h2>
      <button class="primary" on.click={on.close()}>"Close"</button>
    </div>
    <data_table.Table table={@table} label="Paddlers">
      view cell(row, field) {
        match field {
          "name" => <div class="who">
            <Avatar name={row.name} aria-hidden="true"/><span class="fact">{row.name}</span>
          </div>
          "standing" => if saved.paddlers.first_where(it => it.id == row.id) is some(paddler) {
            <span class="fact"><StandingBadge standing={paddler.standing()}/></span>
          }
          "actions" => <Actions row={row} on.turn={on.close()} on.rename={@renaming = row}/>
          else => <span class="fact">{@table.cell_text(row, field)}</span>
        }
      }
    </data_table.Table>
    <Joining/>
  </dialog.Dialog>
  if @renaming is some(row) { <Renaming row={row} on.close={@renaming = none}/> }
}

view Actions(row: Row, on.turn, on.rename) {
  fn take_turn() {
    session.give_turn(row.id)
    on.turn()
  }

  <div class="row-actions">
    if row.id == saved.whose_turn.id {
      <span class="has-turn"><Icon name={icons.compass}/>"Has the turn"</span>
    } else {
      <button class="small" aria-label="Take the turn, {row.name}" on.click={take_turn()}>
        "Take the turn"
      </button>
    }
    <button class="small ghost icon" aria-label="Rename {row.name}" on.click={on.rename()}>
      <Icon name={icons.pencil}/>
    </button>
    <button
      class="small ghost icon"
      aria-label="Remove {row.name}"
      disabled={saved.paddlers.size == 1}
      on.click={await ask_to_remove(row)}
    >
      <Icon name={icons.trash_2}/>
    </button>
  </div>
}

view Joining() {
  var name = ""
  var refusal: Refusal? = none

  fn add() {
    @refusal = saved.add_paddler(@name)
    if @refusal is none { @name = "" }
  }

  <form class="joining" on.submit={add()}>
    <NameField label="New paddler’s name" name={edit @name} refusal={edit @refusal}/>
    <button><Icon name={icons.user_plus}/>"Add"</button>
  </form>
}

view Renaming(row: Row, on.close) {
  var name = row.name
  var refusal: Refusal? = none

  fn rename() {
    @refusal = saved.rename_paddler(row.id, @name)
    if @refusal is none { on.close() }
  }

  <dialog.Dialog aria-label="Renaming {row.name}" on.close={on.close()}>
    <h2>"Rename {row.name}"</h2>
    <form on.submit={rename()}>
      <NameField label="New name" name={edit @name} refusal={edit @refusal}/>
      <footer>
        <button type="button" on.click={on.close()}>"Cancel"</button>
        <button class="primary">"Rename"</button>
      </footer>
    </form>
  </dialog.Dialog>
}

view NameField(label: Str, edit name: Text, edit refusal: Refusal?) {
  <label>
    {label}
    <input
      autocomplete="off"
      aria-invalid={@refusal is not none}
      value={edit @name}
      on.input={@refusal = none}
    />
  </label>
  if @refusal is some(why) { <p class="refusal danger" role="alert">{reason(why)}</p> }
}

fn reason(refusal: Refusal) -> Text {
  match refusal {
    :blank_name => "A name needs at least one character that isn’t a space."
    :long_name => "A name can have at most {party.longest_name} characters."
    :taken_name(name) => "There’s already a paddler named {name}."
    :full => "A party can have at most {party.most_paddlers} paddlers."
  }
}

fn ask_to_remove(row: Row) {
  asked = saved.paddlers.first_where(it => it.id == row.id) else return
  is_sure = await dialog.confirm(
    "Remove {row.name} from the party?",
    detail: "This forgets {row.name}’s logbook and standing.",
    accept: "Remove",
    is_destructive: true,
  )
  if is_sure { questions.remove_paddler(asked) }
}
