import fields
import locale
import time { Date }
import extra/data_table { DataTable, column }
import ../rules/clinic { CaseId }
import ../rules/docket { Hearing }
import ../rules/eligibility { is_free }
import ../state
import ./attendance { Attendant, ChoiceSelect, attendant_text, excuses }
import ./calendar { Calendar }
import ./case_sheet { CaseLink }

data Row { case: Int, day: Date, code_name: Text, attending: Text, supervisor: Text, notes: Text }
pub Row is fields.Fields

fn row_for(hearing: Hearing) -> Row {
  Row {
    case: Int(hearing.case),
    day: hearing.day,
    code_name: state.clinic.cases[hearing.case].code_name,
    attending: hearing.attending.map(id => state.clinic.name_of(id)).join(" & "),
    supervisor: attendant_text(hearing.case, hearing.day),
    notes: notes_on(hearing).join(" "),
  }
}

fn notes_on(hearing: Hearing) -> List<Text> {
  team = state.term.teams.get(hearing.case) else return ["The case is open."]
  absences = team.pair.members().filter(id => not hearing.attending.has(id)).map(id => {
    reason = if is_free(state.clinic, id, hearing.day) { "another hearing" } else { "an exam" }
    "{state.clinic.name_of(id)} has {reason}."
  })

  excuses(hearing.case, hearing.day)
    + absences
    + hearing.unspoken.map(language => "Book an interpreter for {language.text}.")
}

pub view Hearings() {
  live rows = docket.hearings(state.term).map(row_for)
  live columns = [
    column("day", "Date", width: 112),
    column("code_name", "Case", width: 120, cell_class: "row-title"),
    column("attending", "Free to attend", cell_class: "wrap"),
    column("supervisor", "Supervisor", cell_class: "wrap"),
    column("notes", "Notes", sortable: false, cell_class: "wrap"),
    column(
      "choice",
      "Your choice",
      sortable: false,
      width: 168,
      cell_class: "screen-only",
      has_data: false,
    ),
  ]
  live table = data_table.table(
    @rows,
    row => "{row.case} {row.day}",
    @columns,
    default_sort: "day",
    is_paged: false,
  )

  <header>
    <hgroup>
      <h2>"Hearings"</h2>
      <p>"Which students are free for each one, and which supervisor attends."</p>
    </hgroup>
  </header>
  <Calendar hearing_days={@rows.map(row => row.day)}/>
  <DataTable table={@table} label="Hearings" empty="No case has a hearing yet.">
    view cell(row, field) {
      match field {
        "day" => "{locale.date(row.day)}"
        "code_name" => <CaseLink id={CaseId(row.case)}/>
        "attending" if row.attending.is_empty() => <span class="badge warning">"Nobody yet"</span>
        "supervisor" => <Attendant id={CaseId(row.case)} day={row.day}/>
        "choice" => <ChoiceSelect id={CaseId(row.case)} day={row.day}/>
        else => "{@table.cell_text(row, field)}"
      }
    }
  </DataTable>
}
