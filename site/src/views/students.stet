import fields
import icons { Icon }
import time { Date }
import extra/data_table { DataTable, actions_column, column }
import widgets/dialog
import ../rules/clinic { Student, StudentId }
import ../rules/workload
import ../state
import ./forms { DaysField, FormDialog, LanguagesField, NameField }
import ./pins { StudentSelect }
import ./row_buttons { RowButtons }
import ./wording { dates_text, names_text }

data Row {
  id: Int,
  name: Text,
  employers: Text,
  languages: Text,
  exams: Text,
  partner: Text,
  hours: Int,
}

pub Row is fields.Fields

fn row_for(id: StudentId, student: Student) -> Row {
  pair = state.term.pair_of(id)
  Row {
    id: Int(id),
    name: student.name,
    employers: names_text(student.employers),
    languages: names_text(student.languages),
    exams: dates_text(student.exam_days),
    partner: pair.map(it => state.clinic.name_of(it.other_than(id))) else "",
    hours: pair.map(it => workload.of_pair(state.term, it).hours) else 0,
  }
}

pub view Students() {
  var editing: StudentId? = none
  live columns = [
    column("name", "Name", cell_class: "row-title"),
    column("employers", "Past employers", cell_class: "wrap"),
    column("languages", "Languages", cell_class: "wrap"),
    column("exams", "Exam days", sortable: false, cell_class: "wrap"),
    column("partner", "Partner"),
    column("hours", "Pair's hours"),
    actions_column("Actions", width: 88),
  ]
  live table = data_table.table(
    state.clinic.students.map((id, student) => row_for(id, student)),
    row => "{row.id}",
    @columns,
    default_sort: "name",
    is_paged: false,
  )

  <header>
    <hgroup>
      <h2>"Students"</h2><p>"Where each has worked, what they speak, and when they have exams."</p>
    </hgroup>
    <button class="primary screen-only" on.click={@editing = StudentId(forms.new_id())}>
      <Icon name={icons.plus}/>"Add a student"
    </button>
  </header>
  <DataTable table={@table} label="Students" empty="No students yet. A case needs two.">
    view cell(row, field) {
      id = StudentId(row.id)
      if field == "actions" {
        <RowButtons
          name={row.name}
          on.open={@editing = id}
          on.remove={state.edit_records(it => it.remove_student(id))}
        />
      } else {
        {@table.cell_text(row, field)}
      }
    }
  </DataTable>

  // The key starts the form over if another tab changes this student or their pinned partner.
  if @editing is some(id) {
    <StudentForm
      key={(state.clinic.students.get(id), state.clinic.pinned_partner(id))}
      id={id}
      on.close={@editing = none}
    />
  }
}

view StudentForm(id: StudentId, on.close) {
  var draft = copy (state.clinic.students.get(id) else Student { name: "" })
  var partner = state.clinic.pinned_partner(id).map(pinned => Int(pinned))
  var problem: Text? = none

  live chosen_partner = @partner.map(chosen => StudentId(chosen))

  // The chosen partner, and the other student to whom they're pinned now.
  live parted: (StudentId, StudentId)? = if @chosen_partner is some(chosen)
      and state.clinic.pinned_partner(chosen) is some(other)
      and other != id {
    (chosen, other)
  } else {
    none
  }

  fn check_name() -> Bool {
    forms.check_name(@draft.name, id, state.clinic.students, it => it.name, edit @problem)
  }

  action save(exam_days: List<Date>) {
    skip if running

    if not check_name() { return }

    // Another tab may change the pins or take the name while she's being asked.
    while @parted is some(asked) {
      if not await may_part(asked.0, asked.1, @draft.name.trim()) or not check_name() { return }
      if @parted == asked { break }
    }

    student = Student { ..@draft, name: @draft.name.trim(), exam_days }

    pinned_partner = @chosen_partner
    state.edit_records(it => it.put_student(id, student, pinned_partner))
    await on.close()
  }

  <FormDialog
    title={if state.clinic.students.has(id) { "Edit student" } else { "New student" }}
    on.save={save(value)}
    on.close={on.close()}
  >
    <NameField label="Full name" name={edit @draft.name} problem={edit @problem}/>
    <forms.EmployersField chosen={edit @draft.employers}/>
    <LanguagesField
      label="Languages spoken"
      hint="Besides the one that the clinic works in."
      chosen={edit @draft.languages}
    />
    <DaysField label="Exam days" noun="Exam day" saved={@draft.exam_days}/>
    <StudentSelect label="Pinned partner" except={id} chosen={edit @partner}/>
  </FormDialog>
}

fn may_part(chosen: StudentId, other: StudentId, new_partner: Str) -> Bool {
  (taken, left) = (state.clinic.name_of(chosen), state.clinic.name_of(other))
  await dialog.confirm(
    "Part {taken} and {left}?",
    detail: "They're pinned as partners. Pinning {taken} to {new_partner} leaves {left} without one.",
    accept: "Part them",
    decline: "Go back",
  )
}
