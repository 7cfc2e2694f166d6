// The panel below the timeline, in which she describes her own system.
import icons { Icon }
import extra/data_table
import widgets/toasts
import ./field { Field }
import ./naming { max_typed_length }
import ./numbers { read_whole }
import ./planner
import ./system { Ceiling, Entry, Refusal, System }
import ./wording

var is_open = false

// Makes an edit, or says why it's refused. Returns whether it was made.
fn try_edit(make_edit: fn(edit System) fails Refusal) -> ignorable Bool {
  {
    var edited = copy planner.system
    make_edit(edit edited)
    planner.set_system(edited)
  } catch refusal {
    toasts.show(wording.reason(refusal), duration: 12s)
    return false
  }

  true
}

pub view EditSystemButton() {
  fn open() {
    @is_open = true
    Window.focus("system")
    Window.scroll_into_view("system")
  }

  <button id="edit-system" aria-expanded={@is_open} on.click={open()}>"Edit the system"</button>
}

pub view SystemEditor() {
  fn close() {
    @is_open = false
    Window.focus("edit-system")
  }

  if @is_open {
    <section
      class="system"
      id="system"
      aria-label="The system"
      tabindex="-1"
      // Delete, or a letter that picks from a list, mustn't reach the chosen run. Undo still works.
      on.keydown={if not event.ctrl and not event.meta { event.stop_propagation() }}
    >
      <header>
        <h2>"The system"</h2>
        <button class="small" on.click={close()}>"Done"</button>
      </header>
      <ServiceTable/>
    </section>
  }
}

view ServiceTable() {
  live columns = [
    data_table.column("name", "Service", sortable: false),
    data_table.column("ceiling", "Ceiling, req/s", sortable: false),
    data_table.actions_column("Remove a service"),
  ]
  live table = data_table.table(planner.system.entries, entry => "{entry.id}", @columns)

  fn add_service() {
    if try_edit(it => it.add_service()) and planner.system.entries.last() is some(added) {
      Window.focus("name-{added.id}")
    }
  }

  <div class="system-part">
    <data_table.Table table={@table} label="Services and their ceilings" cards={false}>
      view cell(entry, field) { <ServiceCell entry={entry} field={field}/> }
    </data_table.Table>
    <button class="small" on.click={add_service()}><Icon name={icons.plus}/>"Add a service"</button>
  </div>
}

view ServiceCell(entry: Entry, field: Str) {
  match field {
    "name" => <Field
      id="name-{entry.id}"
      aria-label="Name of {entry.name}"
      max_length={max_typed_length}
      text={entry.name}
      on.finish={try_edit(it => it.rename(entry.id, value))}
    />
    "ceiling" => <Field
      class="figure"
      aria-label="Ceiling of {entry.name}"
      inputmode="numeric"
      text={entry.ceiling.with_commas()}
      on.finish={try_edit(it => it.set_ceiling(entry.id, read_ceiling(value)))}
    />
    else => <RemoveButton
      aria-label="Remove {entry.name}"
      on.click={try_edit(it => it.remove_service(entry.id))}
    />
  }
}

view RemoveButton(...button) {
  <button ... class="ghost icon small"><Icon name={icons.trash}/></button>
}

fn read_ceiling(typed: Str) -> Ceiling {
  number = read_whole(typed) else fail Refusal.bad_ceiling
  Ceiling.of(number) else fail Refusal.bad_ceiling
}
