// The list of padrinos, for checking against the treasurer's.
import fields
import icons { Icon }
import messages
import extra/data_table { DataTable }
import widgets/dialog
import ../rules/night { NightTime }
import ../rules/notes { Note }
import ../rules/sponsors { Sponsor, SponsorId }
import ../state
import ./note { NoteLine }
import ./reader
import ./sponsor_form { SponsorForm }

table Say                | text: Literal? {
  heading                | `The padrinos`
  lead                   | `Each name is read exactly as you write it here, in both languages.`
  add                    | `Add padrino`
  nobody                 | `No padrinos yet. Add everyone who gave, even those who can't come.`
  name                   | `Name`
  gifts                  | `Gifts`
  moment                 | `When it appears`
  all_evening            | `All evening`
  thanks                 | `Thanks`
  thanked_at(time: Text) | `Thanked at {time}`
  pending                | `Not yet`
  actions                | `Actions`
  change(name: Text)     | `Edit {name}`
  remove(name: Text)     | `Remove {name}`
  ask_to_remove          | `Remove this padrino?`
  removal(name: Text)    | `{name} won't be on any card.`
  confirm_removal        | `Remove`
  onward                 | `On to tonight`
}

Say is translated

data Row { id: Int, name: Text, note: Note?, gifts: Text, moment: Text, thanked_at: NightTime? }
Row is fields.Fields

fn row_for(id: SponsorId, sponsor: Sponsor) -> Row {
  acts = state.dance.program.acts.filter(act => sponsor.gave_for(act.id))
  titles = acts.map(act => reader.text(act.title))
  Row {
    id: Int(id),
    name: reader.name(sponsor),
    note: sponsor.note,
    gifts: reader.gifts(sponsor),
    moment: if titles.is_empty() { say(:all_evening) } else { titles.join(", ") },
    thanked_at: state.dance.readings.first_where(reading => reading.card.sponsors.has(id))?.at,
  }
}

pub view SponsorsScreen(on.finish) {
  var is_adding = false
  var editing: SponsorId? = none

  live rows = state.dance.sponsors.map((id, sponsor) => row_for(id, sponsor))
  live columns = [
    data_table.column("name", say(:name), cell_class: "wrap"),
    data_table.column("gifts", say(:gifts), cell_class: "wrap"),
    data_table.column("moment", say(:moment), cell_class: "wrap"),
    data_table.column("thanked_at", say(:thanks), searchable: false),
    data_table.actions_column(say(:actions), width: 104),
  ]
  live table = data_table.table(@rows, row => "{row.id}", @columns)

  <section class="sheet stack">
    <hgroup><h2>{say(:heading)}</h2><p>{say(:lead)}</p></hgroup>
    <DataTable table={@table} label={say(:heading)} empty={say(:nobody)}>
      view buttons() {
        <button class="primary" on.click={@is_adding = true}>
          <Icon name={icons.plus}/>{say(:add)}
        </button>
      }
      view cell(row, field) {
        match field {
          "name" => <div>
            <strong class="name" translate="no">{row.name}</strong>
            <NoteLine note={row.note}/>
          </div>
          "thanked_at" => <Thanks at={row.thanked_at}/>
          "actions" => <Buttons row={row} on.edit={@editing = SponsorId(row.id)}/>
          else => "{@table.cell_text(row, field)}"
        }
      }
    </DataTable>
    if not @rows.is_empty() {
      <button class="onward" on.click={on.finish()}>
        {say(:onward)}<Icon name={icons.arrow_right}/>
      </button>
    }
  </section>
  if @is_adding { <SponsorForm id={none} on.close={@is_adding = false}/> }

  // The key drops a name from the open form if another tab withholds it.
  if @editing is some(id) and state.dance.sponsors.get(id) is some(sponsor) {
    <SponsorForm key={sponsor.name is none} id={id} on.close={@editing = none}/>
  }
}

view Thanks(at: NightTime?) {
  if at is some(time) {
    <span class="badge success">{say(:thanked_at(reader.time(time)))}</span>
  } else {
    <span class="badge">{say(:pending)}</span>
  }
}

view Buttons(row: Row, on.edit) {
  <div class="row-buttons">
    <button class="ghost icon" aria-label={say(:change(row.name))} on.click={on.edit()}>
      <Icon name={icons.pencil}/>
    </button>
    <button
      class="ghost icon"
      aria-label={say(:remove(row.name))}
      disabled={row.thanked_at is not none}
      on.click={ask_to_remove(row)}
    >
      <Icon name={icons.trash_2}/>
    </button>
  </div>
}

action ask_to_remove(row: Row) {
  skip if running

  seen = state.as_shown(SponsorId(row.id))
  if await dialog.confirm(
    say(:ask_to_remove),
    detail: say(:removal(row.name)),
    accept: say(:confirm_removal),
    is_destructive: true,
  ) {
    // If another tab has thanked or changed them meanwhile, their row stays and shows that.
    state.remove_sponsor(seen) catch :already_thanked {}
  }
}
