import json
import ./drawn { busy_term, doubtful_clinic, haphazard_term, with_some_choices }
import ./fixtures { clinic_of, matter, student, supervisor, team_of, term_of }
import ./term { Plan }

const ruth = SupervisorId(0)
const sam = SupervisorId(1)

test "a colleague takes her staffed cases, apart from a conflict and an unanswered near match" {
  cases = [
    matter("Wren", pinned: [0, 1], pinned_supervisor: 0),
    matter("Kite", parties: ["Acme"], pinned_supervisor: 0),
    matter("Lark", parties: ["Walmart"]),
    matter("Tern"),
    matter("Owl", pinned_supervisor: 0),
  ]
  supervisors = [supervisor("Ruth"), supervisor("Sam", worked: ["ACME Inc.", "Wal-Mart Stores"])]
  records = clinic_of([student("Ana"), student("Ben")], supervisors, cases)
  before = term_of(records, [team_of(0, 1), team_of(0, 1), team_of(0, 1), team_of(0, 1, under: 1)])
  expect Takeover(before, ruth, sam)
    == Takeover { taken: [CaseId(0)], conflicted: [CaseId(1)], unanswered: [CaseId(2)] }

  after = hand_over(before, ruth, sam)
  expect after.teams.map((_, team) => team.supervisor) == [sam, ruth, ruth, sam]
  expect after.clinic.cases.map((_, case) => case.pins.supervisor) == [sam, ruth, none, none, ruth]
  expect after.clinic.cases[CaseId(0)].pins.students == cases[0].pins.students
}

// Tries each case by itself, and keeps the change if the page isn't asking about the colleague and
// the rules for loading a term leave the case staffed.
fn slowly_handed_over(before: Term, from: SupervisorId, to: SupervisorId) -> Term {
  asked = lookalikes.undecided(before.clinic).filter(it => it.person.id == :supervisor(to))
  var after = copy before
  for id, team in before.teams {
    if team.supervisor != from or asked.any(it => it.case == id) { continue }
    var records = copy after.clinic, plan = Plan { pairs: after.pairs, teams: after.teams }
    records.cases[id].pins.supervisor = to
    plan.teams[id].supervisor = to
    tried = Term.following(records, plan)
    if tried.teams.has(id) { after = tried }
  }

  after.with_choices(before.choices)
}

test "handing over matches a slow model, and lasts through a reload" {
  seed = each(0..100)
  drawn = each(busy_term(seed), haphazard_term(doubtful_clinic(seed), seed))
  before = with_some_choices(drawn, seed)
  for from, _ in before.clinic.supervisors {
    for to in before.clinic.supervisors.keys().filter(id => id != from) {
      after = hand_over(before, from, to)
      expect after == slowly_handed_over(before, from, to)
      expect json.try_decode<Term>(json.encode(after)) == after
    }
  }
}
