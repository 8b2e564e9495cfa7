// The days of hearings, boiled down for the search that chooses supervisors. Here a case or a
// supervisor is known by its position.
import time { Date }
import ../rules/clinic { CaseId, Clinic }
import ../rules/cover { fits_for }
import ../rules/matching { Fit }
import ../rules/term { Choice }

// `cases` are those that are heard that day, and `fits` has a row for each.
pub data CourtDay { cases: List<Int>, fits: List<List<Fit>>, most_covered: Int }

// Each stand-in is a case and the supervisor who attends it.
pub data Outcome { unsupervised: Int, stand_ins: List<(Int, Int)> = [] }

pub fn of_cases(clinic: Clinic, ids: [CaseId], choices: [Choice]) -> List<CourtDay> {
  // This is the order that Cover goes by, so ties go as the page will show them.
  var heard = Map<Date, List<Int>>()
  for id, case in clinic.cases {
    position = ids.find(id) else continue
    for day in case.hearings { heard.get_or_insert(day, []).push(position) }
  }

  heard.map((day, cases) => {
    fits = cases.map(case => fits_for(clinic, choices, ids[case], day))
    var on_hand = 0
    for supervisor in 0..clinic.supervisors.size {
      on_hand += Int(fits.any(row => row[supervisor] != :barred))
    }

    CourtDay { cases, fits, most_covered: min(cases.size, on_hand) }
  })
}

// Returns the most hearings that their own supervisors could attend. `chosen` has each case's own.
pub fn CourtDay.most_with_own(self, chosen: [Int]) -> Int {
  var at_own = List<Int>()
  for at, case in @cases {
    owner = chosen[case]
    if @fits[at][owner] != :barred and not at_own.has(owner) { at_own.push(owner) }
  }

  at_own.size
}

pub fn CourtDay.outcome(self, chosen: [Int], supervisor_count: Size) -> Outcome {
  // On most days there's nothing for a stand-in to add, which is far quicker to see.
  if @most_with_own(chosen) == @most_covered {
    return Outcome { unsupervised: @cases.size - @most_covered }
  }

  owners = @cases.map(case => chosen[case])
  var outcome = Outcome { unsupervised: 0 }
  for at, seat in matching.best(@fits, owners, supervisor_count) {
    match seat {
      none => outcome.unsupervised += 1
      some(supervisor) => if supervisor != owners[at] {
        outcome.stand_ins.push((@cases[at], supervisor))
      }
    }
  }

  outcome
}
