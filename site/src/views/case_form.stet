import time { Date }
import ../rules/clinic { Case, CaseId, Hours, Pins, StudentId, SupervisorId }
import ../state
import ./forms { DaysField, FormDialog, LanguagesField, NameField, check_name }
import ./names_field { NamesField }
import ./pins { StudentSelect, SupervisorSelect }

const birds: List<Text> = [
  "Avocet", "Bittern", "Curlew", "Dunlin", "Egret", "Finch", "Grebe", "Heron", "Ibis", "Junco",
  "Kestrel", "Lark", "Merlin", "Nightjar", "Osprey", "Plover", "Quail", "Raven", "Siskin", "Tern",
  "Vireo", "Wren", "Bunting", "Condor", "Dipper", "Eider", "Fulmar", "Gannet", "Harrier", "Linnet",
]

fn unused_code_name() -> Text {
  birds.first_where(bird => state.clinic.cases.all((_, case) => case.code_name != bird)) else ""
}

fn pins_for(students: [Int?], supervisor: Int?) -> Pins {
  var pinned = List<StudentId>()
  for choice in students {
    if choice is some(id) and not pinned.has(StudentId(id)) { pinned.push(StudentId(id)) }
  }

  Pins { students: pinned, supervisor: supervisor.map(id => SupervisorId(id)) }
}

pub view CaseForm(id: CaseId, on.close) {
  var draft =
    copy (state.clinic.cases.get(id) else Case { code_name: unused_code_name(), hours: 40 })
  var hours: Hours? = @draft.hours
  var first_student = @draft.pins.students.get(0).map(pinned => Int(pinned))
  var second_student = @draft.pins.students.get(1).map(pinned => Int(pinned))
  var supervisor = @draft.pins.supervisor.map(pinned => Int(pinned))
  var problem: Text? = none

  fn save(hearings: List<Date>) {
    cases = state.clinic.cases
    if not check_name(@draft.code_name, id, cases, it => it.code_name, edit @problem) { return }

    case = Case {
      ..@draft,
      code_name: @draft.code_name.trim(),
      hours: @hours else return,
      hearings,
      pins: pins_for([@first_student, @second_student], @supervisor),
    }

    state.edit_records(it => it.put_case(id, case))
    on.close()
  }

  <FormDialog
    title={if state.clinic.cases.has(id) { "Edit case" } else { "New case" }}
    on.save={save(value)}
    on.close={on.close()}
  >
    <div class="side-by-side">
      <NameField label="Code name" name={edit @draft.code_name} problem={edit @problem}/>
      <div class="field">
        <label>"Expected hours" <input required inputmode="numeric" value={edit @hours}/></label>
      </div>
    </div>
    <NamesField id="parties" label="Parties on all sides" chosen={edit @draft.parties}/>
    <LanguagesField
      label="Languages needed"
      hint="Besides the one that the clinic works in. One of the pair has to speak each."
      chosen={edit @draft.languages}
    />
    <DaysField label="Hearing dates" noun="Hearing" saved={@draft.hearings}/>
    <div class="side-by-side">
      <StudentSelect label="Pinned student 1" chosen={edit @first_student}/>
      <StudentSelect label="Pinned student 2" chosen={edit @second_student}/>
      <SupervisorSelect label="Pinned supervisor" chosen={edit @supervisor}/>
    </div>
  </FormDialog>
}
