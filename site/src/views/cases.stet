import fields
import icons { Icon }
import extra/data_table { DataTable, actions_column, column }
import ../rules/clinic { Case, CaseId }
import ../state
import ./case_sheet { CaseLink }
import ./forms
import ./row_buttons { RowButtons }
import ./screens
import ./wording { dates_text, names_text, team_text }

data Row {
  id: Int,
  code_name: Text,
  parties: Text,
  languages: Text,
  hearings: Text,
  hours: Int,
  team: Text,
}

pub Row is fields.Fields

fn row_for(id: CaseId, case: Case) -> Row {
  Row {
    id: Int(id),
    code_name: case.code_name,
    parties: names_text(case.parties),
    languages: names_text(case.languages),
    hearings: dates_text(case.hearings),
    hours: case.hours,
    team: state.term.teams.get(id).map(team => team_text(state.clinic, team)) else "Open",
  }
}

pub view Cases() {
  live columns = [
    column("code_name", "Case", width: 104, cell_class: "row-title"),
    column("parties", "Parties", cell_class: "wrap"),
    column("languages", "Languages", width: 120, cell_class: "wrap"),
    column("hearings", "Hearings", sortable: false, width: 128, cell_class: "wrap"),
    column("hours", "Hours", width: 80),
    column("team", "Team", cell_class: "wrap"),
    actions_column("Actions", width: 88),
  ]
  live table = data_table.table(
    state.clinic.cases.map((id, case) => row_for(id, case)),
    row => "{row.id}",
    @columns,
    default_sort: "code_name",
    is_paged: false,
  )

  <header>
    <hgroup>
      <h2>"Cases"</h2>
      <p>"The Teams and Hearings screens show code names, and never the parties."</p>
    </hgroup>
    <AddCaseButton class="primary screen-only"/>
  </header>
  <DataTable class="cases-table" table={@table} label="Cases" empty="No cases yet.">
    view cell(row, field) {
      id = CaseId(row.id)
      match field {
        "code_name" => <CaseLink id={id}/>
        "team" if not state.term.teams.has(id) => <span class="badge warning">"Open"</span>
        "actions" => <RowButtons
          name={row.code_name}
          on.open={screens.edit_case(id)}
          on.remove={state.edit_records(it => it.remove_case(id))}
        />
        else => "{@table.cell_text(row, field)}"
      }
    }
  </DataTable>
}

pub view AddCaseButton(...button) {
  <button on.click={screens.edit_case(CaseId(forms.new_id()))} ...>
    <Icon name={icons.plus}/>"Add a case"
  </button>
}
