// The teams as a spreadsheet. It leaves out the parties, so that it can be handed round.
import csv
import ./clinic { CaseId }
import ./names
import ./term { Term }

pub fn as_csv(term: Term) -> Text {
  var sheet = csv.Writer.for_people(',')
  sheet.write_row(["Case", "Student", "Partner", "Supervisor", "Hours", "Languages", "Hearings"])
  for id, case in term.clinic.cases {
    details = [
      "{case.hours}",
      names.texts(case.languages).join("; "),
      case.hearings.map(day => "{day}").join("; "),
    ]
    sheet.write_row([case.code_name] + team_cells(term, id) + details)
  }

  // Excel only reads the file as UTF-8 if it begins with this mark.
  "\u{feff}{sheet.take_text()}"
}

fn team_cells(term: Term, id: CaseId) -> List<Text> {
  team = term.teams.get(id) else return ["", "", ""]
  students = term.clinic.members_by_name(team.pair).map(student => term.clinic.name_of(student))
  students + [term.clinic.supervisors[team.supervisor].name]
}
