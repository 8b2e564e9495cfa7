// Which screen is showing, and which case is open over it.
import ../rules/clinic { CaseId }

pub table Screen | label: Str {
  teams          | "Teams"
  cases          | "Cases"
  students       | "Students"
  supervisors    | "Supervisors"
  conflicts      | "Conflicts"
  hearings       | "Hearings"
}

pub var current = Screen.teams
pub var shown_case: CaseId? = none
pub var edited_case: CaseId? = none

pub fn show(screen: Screen) { @current = screen }
pub fn edit_case(id: CaseId?) { @edited_case = id }
pub fn show_case(id: CaseId?) { @shown_case = id }
