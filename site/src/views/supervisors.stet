import fields
import icons { Icon }
import time { Date }
import extra/data_table { Column, actions_column, column }
import ../rules/clinic { Supervisor, SupervisorId }
import ../rules/workload
import ../state
import ./forms { DaysField, FormDialog, NameField, check_name }
import ./hand_over { HandOverDialog }
import ./row_buttons { RowButtons }
import ./wording { dates_text, names_text }

data Row { id: Int, name: Text, employers: Text, days_away: Text, cases: Int, hours: Int }
pub Row is fields.Fields

fn row_for(id: SupervisorId, supervisor: Supervisor) -> Row {
  load = workload.of_supervisor(state.term, id)
  Row {
    id: Int(id),
    name: supervisor.name,
    employers: names_text(supervisor.employers),
    days_away: dates_text(supervisor.days_away),
    cases: load.cases.size,
    hours: load.hours,
  }
}

pub view Supervisors() {
  var editing: SupervisorId? = none
  var handing_over: SupervisorId? = none
  live columns = [
    column("name", "Name", cell_class: "row-title"),
    column("employers", "Past employers", cell_class: "wrap"),
    column("days_away", "Days away", sortable: false, cell_class: "wrap"),
    column("cases", "Caseload", width: 112),
    column("hours", "Hours", width: 88),
    Column { ..actions_column("Actions", width: 208), cell_class: "screen-only" },
  ]
  live table = data_table.table(
    state.clinic.supervisors.map((id, supervisor) => row_for(id, supervisor)),
    row => "{row.id}",
    @columns,
    default_sort: "name",
    is_paged: false,
  )

  <header>
    <hgroup>
      <h2>"Supervisors"</h2><p>"They're checked for conflicts just as the students are."</p>
    </hgroup>
    <button class="primary screen-only" on.click={@editing = SupervisorId(forms.new_id())}>
      <Icon name={icons.plus}/>"Add a supervisor"
    </button>
  </header>
  <data_table.Table
    table={@table}
    label="Supervisors"
    empty="No supervisors yet. A case needs one."
  >
    view cell(row, field) {
      id = SupervisorId(row.id)
      if field == "actions" {
        <RowButtons
          name={row.name}
          on.open={@editing = id}
          on.remove={state.edit_records(it => it.remove_supervisor(id))}
        >
          if hand_over.is_offered(id) {
            <button
              class="small"
              aria-label="Hand over cases from {row.name}"
              on.click={@handing_over = id}
            >
              "Hand over cases"
            </button>
          }
        </RowButtons>
      } else {
        {@table.cell_text(row, field)}
      }
    }
  </data_table.Table>

  // The key starts the form over if another tab changes this supervisor.
  if @editing is some(id) {
    <SupervisorForm key={state.clinic.supervisors.get(id)} id={id} on.close={@editing = none}/>
  }

  if @handing_over is some(id) {
    <HandOverDialog from={id} on.close={@handing_over = none}/>
  }
}

view SupervisorForm(id: SupervisorId, on.close) {
  var draft = copy (state.clinic.supervisors.get(id) else Supervisor { name: "" })
  var problem: Text? = none

  fn save(days_away: List<Date>) {
    supervisors = state.clinic.supervisors
    if not check_name(@draft.name, id, supervisors, it => it.name, edit @problem) { return }

    supervisor = Supervisor { ..@draft, name: @draft.name.trim(), days_away }

    state.edit_records(it => it.supervisors[id] = supervisor)
    on.close()
  }

  <FormDialog
    title={if state.clinic.supervisors.has(id) { "Edit supervisor" } else { "New supervisor" }}
    on.save={save(value)}
    on.close={on.close()}
  >
    <NameField label="Full name" name={edit @draft.name} problem={edit @problem}/>
    <forms.EmployersField chosen={edit @draft.employers}/>
    <DaysField label="Days away" noun="Day away" saved={@draft.days_away}/>
  </FormDialog>
}
