// Which screen is showing.

pub table Screen | label: Str {
  teams          | "Teams"
  students       | "Students"
  supervisors    | "Supervisors"
}

pub var current = Screen.teams

pub fn show(screen: Screen) { @current = screen }
