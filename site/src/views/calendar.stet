// A small calendar for each month that has a hearing, marked with the hearings and the exams.
import locale
import time { Date, YearMonth }
import ../state
import ./attendance { is_gap }

pub view Calendar(hearing_days: [Date]) {
  if hearing_days.is_empty() { return }

  <section aria-label="Calendar">
    <div class="cards">
      for month in Set.of(hearing_days.sorted().map(day => day.year_month())) key "{month}" {
        <Month month={month}/>
      }
    </div>
    <p class="row muted legend">
      <span class="row"><span class="swatch heard"></span>"A hearing"</span>
      <span class="row"><span class="swatch uncovered"></span>"An open case's hearing"</span>
      <span class="row">
        <span class="swatch unsupervised"></span>"A hearing with no supervisor"
      </span>
      <span class="row"><span class="swatch exams"></span>"Exams"</span>
    </p>
  </section>
}

view Month(month: YearMonth) {
  first = month.first_day()

  <div class="card">
    <h3>{locale.date(first, :month_and_year)}</h3>
    <div class="days">
      for weekday in 1..=7 {
        <small class="muted">{locale.weekday_name(weekday, short: true)}</small>
      }
      for _ in 1..first.weekday() { <span class="blank"></span> }
      for day in first.through(month.last_day()) key day.day { <Day day={day}/> }
    </div>
  </div>
}

view Day(day: Date) {
  heard = state.clinic.cases.filter((_, case) => case.hearings.has(day))
  sitting = state.clinic.students.count((_, student) => student.exam_days.has(day))
  exams: List<Text> = if sitting > 0 {
    ["{sitting.with_noun("student", "students")} in exams"]
  } else {
    []
  }

  notes = heard.map((id, case) => if is_gap(id, day) {
    "{case.code_name} (no supervisor)"
  } else {
    case.code_name
  }) + exams

  <span
    class="day"
    class.heard={not heard.is_empty()}
    class.uncovered={heard.any((id, _) => not state.term.teams.has(id))}
    class.unsupervised={heard.any((id, _) => is_gap(id, day))}
    class.exams={sitting > 0}
    data-tip={if not notes.is_empty() { notes.join(", ") }}
  >
    "{day.day}"
  </span>
}
