// The panel below the timeline, in which she describes her own system.
import fields
import icons { Icon }
import extra/data_table
import widgets/toasts
import ./calls { Call, Percent, ServiceId, max_calls }
import ./naming { max_typed_length }
import ./numbers { read_whole }
import ./planner
import ./service_options { ServiceOptions }
import ./system { Ceiling, Entry, Refusal, System }
import ./typing { Field }
import ./wording

const one_page = data_table.Query { page_size: max_calls }

var is_open = false

// Makes an edit, or says why it's refused. Returns whether it was made.
fn try_edit(make_edit: fn(edit System) fails Refusal) -> ignorable Bool {
  {
    var edited = copy planner.system
    make_edit(edit edited)
    planner.set_system(edited)
  } catch refusal {
    toasts.show(wording.reason(refusal), duration: 12s)
    return false
  }

  true
}

pub view EditSystemButton() {
  fn open() {
    @is_open = true
    Window.focus("system")
    Window.scroll_into_view("system")
  }

  <button id="edit-system" aria-expanded={@is_open} on.click={open()}>"Edit the system"</button>
}

pub view SystemEditor() {
  fn close() {
    @is_open = false
    Window.focus("edit-system")
  }

  if @is_open {
    <section
      class="system"
      id="system"
      aria-label="The system"
      tabindex="-1"
      // Escape, Delete or a letter mustn't reach the chosen run. Undo's keys still work.
      on.keydown={if not event.ctrl and not event.meta { event.stop_propagation() }}
    >
      <header>
        <h2>"The system"</h2>
        <button class="small" on.click={close()}>"Done"</button>
      </header>
      <ServiceTable/>
      <CallTable/>
    </section>
  }
}

view ServiceTable() {
  live columns = [
    data_table.column("name", "Service", sortable: false),
    data_table.column("ceiling", "Ceiling, req/s", sortable: false),
    data_table.actions_column("Remove a service"),
  ]
  live table = data_table.table(planner.system.entries, entry => "{entry.id}", @columns, one_page)

  fn add_service() {
    if try_edit(it => it.add_service()) and planner.system.entries.last() is some(added) {
      Window.focus("name-{added.id}")
    }
  }

  <div class="system-part">
    <data_table.Table table={@table} label="Services and their ceilings" cards={false}>
      view cell(entry, field) { <ServiceCell entry={entry} field={field}/> }
    </data_table.Table>
    <button class="small" on.click={add_service()}><Icon name={icons.plus}/>"Add a service"</button>
  </div>
}

view ServiceCell(entry: Entry, field: Str) {
  match field {
    "name" => <Field
      id="name-{entry.id}"
      aria-label="Name of {entry.name}"
      max_length={max_typed_length}
      text={entry.name}
      on.finish={try_edit(it => it.rename(entry.id, value))}
    />
    "ceiling" => <Field
      class="figure"
      aria-label="Ceiling of {entry.name}"
      inputmode="numeric"
      text={entry.ceiling.with_commas()}
      on.finish={try_edit(it => it.set_ceiling(entry.id, read_ceiling(value)))}
    />
    else => <RemoveButton
      aria-label="Remove {entry.name}"
      on.click={try_edit(it => it.remove_service(entry.id))}
    />
  }
}

// A call, with the names of its two ends.
data CallRow { caller: ServiceId, callee: ServiceId, from: Text, to: Text, percent: Percent }

CallRow is fields.Fields

view CallTable() {
  live columns = [
    data_table.column("from", "Call from", sortable: false),
    data_table.column("to", "To", sortable: false),
    data_table.column("percent", "Share, %", sortable: false),
    data_table.actions_column("Remove a call"),
  ]
  live rows = planner.system.calls.map(call => CallRow {
    caller: call.caller,
    callee: call.callee,
    from: planner.system.name_of(call.caller),
    to: planner.system.name_of(call.callee),
    percent: call.percent,
  })

  live table = data_table.table(@rows, row => "{row.caller} {row.callee}", @columns, one_page)

  <div class="system-part">
    <data_table.Table
      table={@table}
      label="Calls and their shares"
      empty="No service calls another yet."
      cards={false}
    >
      view cell(row, field) { <CallCell row={row} field={field}/> }
    </data_table.Table>
    <NewCall/>
  </div>
}

view CallCell(row: CallRow, field: Str) {
  match field {
    "from" => "{row.from}"
    "to" => "{row.to}"
    "percent" => <Field
      class="figure"
      aria-label="Share from {row.from} to {row.to}"
      inputmode="numeric"
      text="{row.percent}"
      on.finish={try_edit(it => it.set_share(row.caller, row.callee, read_share(value)))}
    />
    else => <RemoveButton
      aria-label="Remove the call from {row.from} to {row.to}"
      on.click={try_edit(it => it.remove_call(row.caller, row.callee))}
    />
  }
}

view NewCall() {
  var picked_caller: ServiceId? = none
  var picked_callee: ServiceId? = none
  var share = "100"

  // Until she picks them, or if her picks are removed, it goes from the oldest to the newest.
  live ids = planner.system.entries.map(entry => entry.id)
  live caller = @ids.first_where(id => @picked_caller == id) else @ids[0]
  live callee = @ids.first_where(id => @picked_callee == id) else @ids[@ids.size - 1]

  fn add_call() {
    try_edit(it => it.add_call(Call {
      caller: @caller,
      callee: @callee,
      percent: read_share(@share),
    }))
  }

  <form class="new-call" on.submit={add_call()}>
    <select aria-label="New call from" value={@caller} on.change={@picked_caller = value}>
      <ServiceOptions/>
    </select>
    <span aria-hidden="true">"to"</span>
    <select aria-label="New call to" value={@callee} on.change={@picked_callee = value}>
      <ServiceOptions/>
    </select>
    <span>
      <Field
        class="figure"
        aria-label="New call's share"
        inputmode="numeric"
        text={@share}
        on.finish={@share = value}
      />
      " %"
    </span>
    <button class="small"><Icon name={icons.plus}/>"Add a call"</button>
  </form>
}

view RemoveButton(...button) {
  <button ... class="ghost icon small"><Icon name={icons.trash}/></button>
}

fn read_ceiling(typed: Str) -> Ceiling {
  number = read_whole(typed) else fail Refusal.bad_ceiling
  Ceiling.of(number) else fail Refusal.bad_ceiling
}

fn read_share(typed: Str) -> Percent {
  number = read_whole(typed.trim().strip_suffix("%") else typed) else fail Refusal.bad_share
  Percent.of(number) else fail Refusal.bad_share
}
