// A term boiled down for the searches for pairs, which ask the same questions many thousands of
// times. Here a student or a case is known by its position, and the rules' answers are worked out
// in advance.
import time { Date }
import ../rules/candidates { Candidates }
import ../rules/clinic { CaseId, Clinic, Pair, StudentId }
import ../rules/eligibility { is_free }
import ../rules/term { Term }

// The positions of two students.
pub type Duo = (Int, Int)

// `is_free` has an entry for each student, and `rivals` are the other cases heard that day.
pub data Hearing { is_free: List<Bool>, rivals: List<Int> }

// A case that some pair and some supervisor could take. `is_able` has a row and a column for each
// student, and says whether those two are in `able`.
pub data PuzzleCase {
  id: CaseId,
  hours: Int,
  is_pinned: Bool,
  held_by: Duo?,
  able: List<Duo>,
  is_able: List<List<Bool>>,
  hearings: List<Hearing>,
}

// Unless it `minds_changes`, the search may change the present teams for nothing.
pub data Puzzle {
  students: List<StudentId>,
  present_pairs: List<Duo>,
  possible_pairs: List<Duo>,
  cases: List<PuzzleCase>,
  typical_hours: Int,
  minds_changes: Bool,
}

// The cases are in the order in which they should be placed: pinned ones, and then the longest.
pub fn Puzzle.new(term: Term, minds_changes: Bool = true) -> Puzzle {
  clinic = term.clinic
  possible = clinic.possible_pairs()
  able = Map.of(clinic.cases.keys(), id => (id, able_pairs(term, id, possible)))
  var ids = clinic.cases.keys().filter(id => not able[id].is_empty())
  ids.sort_by(id => (clinic.cases[id].pins.is_empty(), -clinic.cases[id].hours))
  total_hours = ids.sum(id => clinic.cases[id].hours)

  Puzzle {
    students: clinic.students.keys(),
    present_pairs: term.pairs.map(pair => duo_of(clinic, pair)),
    possible_pairs: possible.map(pair => duo_of(clinic, pair)),
    cases: ids.map(id => puzzle_case(term, id, able[id], ids)),
    typical_hours: if ids.is_empty() { 0 } else { total_hours / ids.size },
    minds_changes,
  }
}

// Returns the pairs that could be given a case, and none of them if no supervisor could.
fn able_pairs(term: Term, id: CaseId, possible: [Pair]) -> List<Pair> {
  candidates = Candidates.on(term, id)
  if candidates.first_supervisor() is none { return [] }
  possible.filter(pair => candidates.has_pair(pair))
}

fn puzzle_case(term: Term, id: CaseId, pairs: [Pair], all_ids: [CaseId]) -> PuzzleCase {
  clinic = term.clinic
  case = clinic.cases[id]
  able = pairs.map(pair => duo_of(clinic, pair))
  var is_able = List.filled(clinic.students.size, List.filled(clinic.students.size, false))
  for (one, other) in able {
    is_able[one][other] = true
    is_able[other][one] = true
  }

  PuzzleCase {
    id,
    hours: case.hours,
    is_pinned: not case.pins.is_empty(),
    held_by: term.teams.get(id).map(team => duo_of(clinic, team.pair)),
    able,
    is_able,
    hearings: case.hearings.map(day => hearing_for(clinic, id, day, all_ids)),
  }
}

fn hearing_for(clinic: Clinic, id: CaseId, day: Date, all_ids: [CaseId]) -> Hearing {
  var rivals = List<Int>()
  for position, other in all_ids {
    if other != id and clinic.cases[other].hearings.has(day) { rivals.push(position) }
  }

  Hearing { is_free: clinic.students.map((student, _) => is_free(clinic, student, day)), rivals }
}

fn duo_of(clinic: Clinic, pair: Pair) -> Duo {
  (position_of(clinic, pair.first), position_of(clinic, pair.second))
}

fn position_of(clinic: Clinic, student: StudentId) -> Int {
  clinic.students.position(student) else panic("a pair has only enrolled students")
}
