// How many cases a rerun hands from one supervisor to another. The Hand over cases button is
// tested in views/hand_over.tests and rules/takeover.tests.
import random
import ../rules/changes
import ../rules/clinic { CaseId, SupervisorId }
import ../rules/drawn { busy_term, several, with_some_choices }
import ../rules/fixtures {
  clinic_of, firm, four_students, march, matter, student, supervisor, team_of, term_of,
}
import ../rules/holds { Hold }
import ../rules/names { Name }
import ../rules/term { Plan, Team, Term }
import ./measures { differences, gaps_and_stand_ins, screens_in, supervisor_hours }
import ./planner { rerun }
import ./samples {
  day_of_term, dealt_out, full_calendar, ruth, under_way, with_first_cases_open, with_ruth_away,
}

fn large() -> Term { under_way(dealt_out(12, 6, 96)) }
fn small() -> Term { under_way(dealt_out(6, 3, 24)) }

fn handed_over(before: Term, after: Term) -> List<CaseId> {
  before.teams.keys().filter(id => after.teams[id].supervisor != before.teams[id].supervisor)
}

fn spread(hours: [Int]) -> Int { hours.sorted()[hours.size - 1] - hours.sorted()[0] }

test "a run changes nothing in a clinic that's dealt out in turn" {
  set_time_limit(120s)
  term = each(large(), small())
  expect term.open_cases() == [] and rerun(term) == term
}

test "one day away in the large clinic hands over two cases, and a second run none" {
  set_time_limit(120s)
  before = with_ruth_away(large(), [1])
  after = rerun(before)
  expect handed_over(before, after).size == 2 and handed_over(before, after).has(CaseId(0))
  expect supervisor_hours(after) == List.filled(6, 640) and gaps_and_stand_ins(after) == (0, 0)
  expect rerun(after) == after
}

test "one day away in the small clinic hands over two cases" {
  before = with_ruth_away(small(), [1])
  after = rerun(before)
  expect handed_over(before, after).size == 2
  expect supervisor_hours(after) == [320, 320, 320] and gaps_and_stand_ins(after) == (0, 0)
}

test "one day away among cases of different lengths hands over one or two" {
  before = with_ruth_away(under_way(dealt_out(8, 4, 28, hours: [20, 30, 40, 50, 60])), [1])
  after = rerun(before)
  expect 1 <= handed_over(before, after).size <= 2
  expect spread(supervisor_hours(before)) == 40 and spread(supervisor_hours(after)) <= 40
  expect gaps_and_stand_ins(after) == (0, 0)
}

test "choosing who attends a hearing hands over two cases, and the choice lasts" {
  set_time_limit(120s)
  before = large().choosing(CaseId(0), march(1), SupervisorId(2))
  after = rerun(before)
  expect handed_over(before, after).size == 2
  expect supervisor_hours(after) == List.filled(6, 640) and gaps_and_stand_ins(after) == (0, 0)
  expect after.chosen_for(CaseId(0), march(1)) == SupervisorId(2)
}

test "three days away hand over six cases" {
  set_time_limit(120s)
  before = with_ruth_away(large(), [1, 4, 7])
  after = rerun(before)
  expect handed_over(before, after).size == 6
  expect supervisor_hours(after) == List.filled(6, 640) and gaps_and_stand_ins(after) == (0, 0)
}

test "two new cases are staffed, and no old one is handed over" {
  set_time_limit(120s)
  var records = large().clinic
  for n in 96..98 {
    records.cases[CaseId(n)] = matter("Case {n + 1}", hours: 40, heard: [1])
  }

  before = large().with_records(records)
  after = rerun(before)
  expect after.open_cases() == [] and gaps_and_stand_ins(after) == (0, 0)
  expect handed_over(before, after) == []
}

test "a supervisor who is pinned and away keeps the case, and someone stands in" {
  set_time_limit(120s)
  var records = with_ruth_away(large(), [1]).clinic
  records.cases[CaseId(0)].pins.supervisor = ruth
  before = large().with_records(records)
  expect rerun(before) == before and gaps_and_stand_ins(before) == (0, 1)
}

test "a new supervisor is handed her share, and nothing else changes" {
  noor = SupervisorId(3)
  var records = small().clinic
  records.supervisors[noor] = supervisor("Noor")
  before = small().with_records(records)
  after = rerun(before)
  found = changes.between(before, after)
  expect found.size == 6 and found.all(change => change is :handed_over(_, who) and who == noor)
  expect supervisor_hours(after) == [240, 240, 240, 240] and gaps_and_stand_ins(after) == (0, 0)
}

// A planned clinic in which every pair has begun work, and a few supervisors are pinned too.
fn settled(seed: Int, case_count: Size, steps: Size = 400) -> Term {
  var rng = random.new(seed)
  days = List.filled_by(31, n => 1 + n)
  firms = List.filled_by(3 * case_count, firm)
  students = List.filled_by(
    case_count / 2,
    n => student("Student {n}", worked: several(firms, rng.below(3), edit rng)),
  )
  supervisors = List.filled_by(
    3 + rng.below(3),
    n => supervisor("Supervisor {n}", worked: several(firms, rng.below(3), edit rng)),
  )
  cases = List.filled_by(
    case_count,
    n => matter(
      "Case {n}",
      hours: 10 + rng.below(70),
      parties: several(firms, 1, edit rng),
      heard: several(days, 1 + rng.below(2), edit rng),
    ),
  )

  planned = rerun(Term(clinic_of(students, supervisors, cases)), steps: steps)
  var records = copy planned.clinic
  for pair in planned.pairs { records.pin_pair(pair) }
  for id, team in planned.teams {
    records.cases[id].pins.students = team.pair.members()
    if rng.chance(0.1) { records.cases[id].pins.supervisor = team.supervisor }
  }

  planned.with_records(records)
}

// What may happen to a case between two runs, short of its losing its team.
type Upset = day_away | other_attendant | more_hours | new_conflict | near_match

fn upset(term: Term, kind: Upset, seed: Int) -> Term {
  var rng = random.new(seed + 1)
  id = several(term.teams.keys(), 1, edit rng)[0]
  (case, own) = (term.clinic.cases[id], term.teams[id].supervisor)
  other = several(term.clinic.supervisors.keys().filter(it => it != own), 1, edit rng)[0]
  var records = copy term.clinic
  match kind {
    :day_away => records.supervisors[own].days_away.push(case.hearings[0])
    :other_attendant => return term.choosing(id, case.hearings[0], other)
    :more_hours => records.cases[id].hours += 100
    :new_conflict => {
      records.cases[id].parties.push(Name("Acme {seed}"))
      records.supervisors[other].employers.push(Name("Acme {seed}"))
    }
    :near_match => records.supervisors[other].employers.push(Name("{case.parties[0].text} Foods"))
  }

  term.with_records(records)
}

type Teams = Map<CaseId, Team>

// The slow model lists every way to hand over at most `most` of the cases, starting from `teams`.
fn every_way(before: Term, teams: Teams, ids: [CaseId], most: Int) -> List<Teams> {
  if most < 0 { return [] }
  id = ids.first() else return [teams]
  before.clinic.supervisors.keys().flat_map(who => {
    var next = copy teams
    next[id].supervisor = who
    is_handover = before.teams.get(id) is some(team) and team.supervisor != who
    every_way(before, next, ids[1..], most - Int(is_handover))
  })
}

// Returns none if the teams break a rule or a pin, go to someone who's held back, or end a choice.
fn with_teams(before: Term, after: Term, teams: Teams) -> Term? {
  next =
    Term.following(after.clinic, Plan { pairs: after.pairs, teams }).with_choices(after.choices)
  is_whole = next.teams.size == teams.size and next.choices == after.choices
  if is_whole and teams.all((id, team) => Hold.on(before, id).allows(team)) { next } else { none }
}

fn hours_with(term: Term, teams: Teams) -> List<Int> {
  term.clinic.supervisors.keys().map(
    who => teams.map((id, it) => Int(it.supervisor == who) * term.clinic.cases[id].hours).sum()
  )
}

fn has_no_more_faults(one: Term, other: Term) -> Bool {
  gaps_and_stand_ins(one).0 <= gaps_and_stand_ins(other).0
    and gaps_and_stand_ins(one).1 <= gaps_and_stand_ins(other).1
    and screens_in(one) <= screens_in(other)
}

// Returns the cases of a way to hand over at most two that would do in place of the run's plan.
fn two_that_would_do(before: Term, after: Term) -> List<CaseId>? {
  average_case = supervisor_hours(after).sum() / after.teams.size
  every_way(before, before.teams, before.teams.keys(), 2)
    .filter(teams => spread(hours_with(after, teams)) <= average_case)
    .filter_map(teams => with_teams(before, after, teams))
    .first_where(other => has_no_more_faults(other, after))
    .map(other => handed_over(before, other))
}

test "however short the search, a run hands over at most two whenever two or fewer would do" {
  set_time_limit(120s)
  (seed, steps) = (each(0..60), each(40, 2000))
  var before = settled(seed, 20 + seed % 11)
  for n in 0..=seed % 3 {
    before = upset(before, Upset.all[n * seed % Upset.all.size], seed + n)
  }

  after = rerun(before, steps: steps)
  expect after.teams.keys().sorted_by(id => Int(id)) == before.teams.keys().sorted_by(id => Int(id))
  expect handed_over(before, after).size <= 2 or two_that_would_do(before, after) is none
}

// Returns the cases of each plan that's as good as the run's, and hands over fewer.
fn thriftier_plans(before: Term, after: Term) -> List<List<CaseId>> {
  every_way(before, after.teams, after.teams.keys(), handed_over(before, after).size - 1)
    .filter(teams => differences(hours_with(after, teams)) <= differences(supervisor_hours(after)))
    .filter_map(teams => with_teams(before, after, teams))
    .filter(other => has_no_more_faults(other, after))
    .map(other => handed_over(before, other))
}

test "in a small clinic, no plan that's as good as a run's hands over fewer cases" {
  set_time_limit(120s)
  seed = each(0..300)
  before = if seed % 2 == 0 { busy_term(seed) } else { with_some_choices(busy_term(seed), seed) }
  expect thriftier_plans(before, rerun(before, steps: 400)) == []
}

test "nor does one when a small clinic has new cases to staff" {
  set_time_limit(120s)
  seed = each(0..300)
  before = with_first_cases_open(busy_term(seed), 1 + seed % 3)
  expect thriftier_plans(before, rerun(before, steps: 400)) == []
}

// Ruth and Sam have a case each, so hours are even whoever gets which new one.
test "a new case goes to the supervisor whom its pair reports to already" {
  under = each(0, 1)
  cases = [[0, 1], [2, 3], [0, 1], [2, 3]].map(pair => matter("Wren", pinned: pair))
  records = clinic_of(four_students(), [supervisor("Ruth"), supervisor("Sam")], cases)
  after = rerun(term_of(records, [team_of(0, 1, under: under), team_of(2, 3, under: 1 - under)]))
  expect records.cases.keys().map(id => Int(after.teams[id].supervisor))
    == [under, 1 - under, under, 1 - under]
}

// Returns the cases of a way to take back one or two handovers that's as good as the run's plan.
fn needless_handovers(before: Term, after: Term) -> List<CaseId>? {
  handed = handed_over(before, after)
  for at, one in handed {
    for other in handed[..=at] {
      var teams = copy after.teams
      for id in [one, other] { teams[id].supervisor = before.teams[id].supervisor }
      if differences(hours_with(after, teams)) > differences(supervisor_hours(after)) { continue }
      if with_teams(before, after, teams) is some(it) and has_no_more_faults(it, after) {
        return [one, other]
      }
    }
  }

  none
}

test "however short the search, no one or two of a run's handovers could be taken back" {
  set_time_limit(120s)
  (seed, steps) = (each(0..40), each(40, 400))
  var before = settled(seed, 40)
  for n in 0..6 {
    before = upset(before, Upset.all[(n + seed) % Upset.all.size], seed + n)
  }

  expect needless_handovers(before, rerun(before, steps: steps)) is none
}

// Six supervisors have 100 cases, each with three hearings in 60 days. There's a way to share them
// out that needs no stand-in, but one case in five has strayed from it.
fn strayed(seed: Int) -> Term {
  var rng = random.new(seed)
  dealt = under_way(dealt_out(20, 6, 100))
  days = List.filled_by(60, day_of_term)
  var diaries = List.filled_by(6, _ => several(days, days.size, edit rng))
  var records = copy dealt.clinic, teams = copy dealt.teams
  for id, edit team in teams {
    edit diary = diaries[Int(team.supervisor)]
    records.cases[id].hearings = List.filled_by(3, _ => diary.remove(0))
    if rng.chance(0.2) { team.supervisor = SupervisorId(rng.below(6)) }
  }

  Term.following(records, Plan { pairs: dealt.pairs, teams })
}

test "on a tight calendar, a run finds its way back to needing no stand-in" {
  set_time_limit(120s)
  before = strayed(each(0..8))
  expect gaps_and_stand_ins(before).1 > 20 and gaps_and_stand_ins(rerun(before)) == (0, 0)
}

test "sparing handovers costs no stand-in, even if saving one takes a long chain of them" {
  set_time_limit(120s)
  before = rerun(Term(full_calendar(58, each(0..4), hearings_each: 3)), steps: 400)
  after = rerun(before)
  expect gaps_and_stand_ins(before).1 > 0 and gaps_and_stand_ins(after).1 == 0
  expect gaps_and_stand_ins(after) <= gaps_and_stand_ins(rerun(before, from_scratch: true))
}
