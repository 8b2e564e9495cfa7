import test_tabs { css }
import ../rules/clinic { CaseId }
import ../rules/cover { Cover }
import ../rules/drawn { busy_term, crowded_clinic, haphazard_term }
import ../rules/fixtures { clinic_of, matter, student, supervisor, team_of, term_of }
import ../rules/term { Term }
import ./pages {
  attendants, clashing_term, go_to, open_with, run_planner, small_term_without_clash,
}

with test_tabs

test "a conflict is followed through a partner to a shared supervisor, until a rerun stops it" {
  tab = open_with(small_term_without_clash())
  expect tab.texts(css(".conflict-alert p")) == ["1 conflict needs an ethical screen."]
  tab.click("Review conflicts")
  expect tab.texts(css(".stop strong")) == ["ACME Inc.", "Ana", "Ben", "Ruth", "Kite"]
  expect tab.texts(css(".advice"))
    == ["Needs an ethical screen: Ana works on Wren with Ruth, who mustn't discuss Kite there."]

  go_to(tab, "Teams")
  run_planner(tab)
  expect tab.count(css(".conflict-alert")) == 0
  go_to(tab, "Conflicts")
  expect tab.texts(css(".stop strong, .wall")) == ["ACME Inc.", "Ana", "Ben", "Stops here", "Kite"]
}

test "a supervisor's conflict is followed through a pair that they supervise" {
  supervisors = [supervisor("Ruth"), supervisor("Sam", worked: ["Bolt"])]
  cases = [matter("Wren", parties: ["Dell", "Bolt"]), matter("Lark"), matter("Kite")]
  records = clinic_of([student("Ana"), student("Ben")], supervisors, cases)
  tab = open_with(term_of(records, [team_of(0, 1), team_of(0, 1, under: 1), team_of(0, 1)]))
  go_to(tab, "Conflicts")
  expect tab.texts(css(".stop strong")) == ["Bolt", "Sam", "Ana & Ben", "Wren"]
  expect tab.texts(css(".advice")) == [
    "Needs an ethical screen: Sam works on Lark with Ana & Ben, who mustn't discuss Wren there.",
  ]
}

test "a stand-in needs a screen, until the hearings no longer clash" {
  tab = open_with(clashing_term(sam: supervisor("Sam", worked: ["Acme"])))
  expect attendants(tab) == ["Wren: Sam, standing in for Ruth", "Kite: Ruth"]
  go_to(tab, "Conflicts")
  expect tab.texts(css(".advice"))
    == ["Needs an ethical screen: Sam works on Wren with Ruth, who mustn't discuss Kite there."]

  go_to(tab, "Cases")
  tab.click("Edit Wren")
  tab.type("Hearing 1", "2027-03-03")
  tab.click("Save")
  expect attendants(tab) == ["Kite: Ruth", "Wren: Ruth"]
  go_to(tab, "Conflicts")
  expect tab.count(css(".advice")) == 0 and tab.is_visible("Stops here")
}

// Returns the names of the three who are on a case and of its stand-ins, or nothing if it's open.
fn staff_of(term: Term, id: CaseId) -> List<Text> {
  team = term.teams.get(id) else return []
  students = team.pair.members().map(it => term.clinic.students[it].name)
  attending = term.clinic.cases[id].hearings.filter_map(day => Cover(term).at(id, day))
  var found = students
  for who in Set.of([team.supervisor] + attending) { found.push(term.clinic.supervisors[who].name) }
  found
}

fn as_phrase(items: [Text]) -> Text {
  if items.size <= 2 { return items.join(" and ") }
  "{items[..items.size - 1].join(", ")}, and {items[items.size - 1]}"
}

// The slow model compares every two cases, and knows nothing of partners or roles.
fn needed_advice(term: Term) -> List<Text> {
  clinic = term.clinic
  everyone = clinic.students.values().map(it => (it.name, it.employers))
    + clinic.supervisors.values().map(it => (it.name, it.employers))

  var found = List<Text>()
  for id, case in clinic.cases {
    for (name, employers) in everyone {
      if not employers.any(employer => case.parties.has(employer)) { continue }
      team = staff_of(term, id)
      shared = clinic.cases.keys().filter(
        other => staff_of(term, other).has(name) and staff_of(term, other).any(it => team.has(it))
      )
      if shared.is_empty() { continue }
      cases = as_phrase(shared.map(other => clinic.cases[other].code_name))
      var between = team.filter(it => shared.any(other => staff_of(term, other).has(it)))
      if between[0] == team[0] { between = ["{team[0]} & {team[1]}"] + between[2..] }
      others = as_phrase(between)
      found.push(
        "Needs an ethical screen: {name} works on {cases} with {others}, who mustn't discuss {case.code_name} there."
      )
    }
  }

  found
}

test "the page asks for just the screens that comparing every two teams finds" {
  set_time_limit(120s)
  is_busy = each(false, true)
  terms = List
    .filled_by(40, seed => if is_busy {
      busy_term(seed)
    } else {
      haphazard_term(crowded_clinic(seed), seed)
    })
    .filter(term => not needed_advice(term).is_empty())
  term = terms[each(0..8)]
  needed = needed_advice(term)

  tab = open_with(term)
  expect tab.has_text(css(".conflict-alert p"), "{needed.size} conflict")
  tab.click("Review conflicts")
  expect tab.texts(css(".advice")) == needed
}
