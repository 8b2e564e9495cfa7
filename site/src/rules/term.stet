// A term is a clinic together with its pairs and teams. The rules of staffing are claims on the
// type, so neither the planner, nor a handler, nor a saved file can make a term that breaks them.
import json { Json }
import time { Date }
import ./clinic { Case, CaseId, Clinic, Pair, Pins, StudentId, SupervisorId }
import ./eligibility { fit_for, free_count, pair_qualifies, supervisor_qualifies }
import ./promises

// A team is exactly two students and one supervisor.
pub data Team { pair: Pair, supervisor: SupervisorId }

pub fn Team.as_pins(self) -> Pins { Pins { students: @pair.members(), supervisor: @supervisor } }

// A suggestion of pairs and teams, which nothing has checked yet.
pub data Plan { pairs: List<Pair> = [], teams: Map<CaseId, Team> = Map() }

// The director's own choice of who attends a case's hearing.
pub data Choice { case: CaseId, day: Date, supervisor: SupervisorId }

pub fn Choice.is_for(self, id: CaseId, day: Date) -> Bool { @case == id and @day == day }

// Whether the two give one hearing two supervisors, or one supervisor two hearings on a day.
pub fn Choice.clashes_with(self, other: Choice) -> Bool {
  @day == other.day and (@case == other.case) != (@supervisor == other.supervisor)
}

// A case that has no entry in `teams` is open.
pub type Term {
  pub readonly clinic: Clinic,
  pub readonly pairs: List<Pair>,
  pub readonly teams: Map<CaseId, Team>,
  pub readonly choices: List<Choice>,
}
  claim promises.is_tidy(@clinic)
  claim every pinned in @clinic.pinned_pairs { @pairs.has(pinned) }
  claim every pair in @pairs { promises.is_enrolled(@clinic, pair) }
  claim promises.nobody_has_two_partners(@pairs)
  claim every pair in @pairs { promises.keeps_pinned_partners(@clinic, pair) }
  claim every id, team in @teams {
    @pairs.has(team.pair) and promises.is_sound_team(@clinic, id, team)
  }
  claim every pair: Pair {
    every day: Date { promises.covers_the_day(@clinic, @teams, pair, day) }
  }
  claim every it in @choices {
    promises.may_attend(@clinic, @teams, it.case, it.day, it.supervisor)
  }
  claim promises.can_all_be_kept(@choices)

// Returns a term in which only the pinned pairs are formed, and every case is open. The clinic is
// tidied, since it may have come from a file.
pub fn Term.new(clinic: Clinic) -> Term {
  var tidied = copy clinic
  tidied.tidy()
  Term { pairs: tidied.pinned_pairs, clinic: tidied, teams: Map(), choices: [] }
}

// Returns a term with as much of the plan as the rules allow, and leaves the other cases open. If
// two teams can't both stand, the earlier one does.
pub fn Term.following(clinic: Clinic, plan: Plan) -> Term {
  claim promises.keeps_the_records(clinic, result.clinic)
  claim every id, team in result.teams { plan.teams.get(id) == team }
  claim every id, team in plan.teams { not promises.would_keep_rules(result, id, team) }
  claim every id, team in plan.teams {
    if promises.can_stay(result, plan.teams, id, team) { result.teams.get(id) == team }
  }

  claim every pair in result.pairs { plan.pairs.has(pair) or result.clinic.pinned_pairs.has(pair) }
  claim every pair in plan.pairs {
    if promises.is_enrolled(result.clinic, pair) {
      any other in result.pairs { other.overlaps(pair) }
    }
  }

  var term = Term(clinic)
  spec tidied = term.clinic
  for pair in plan.pairs {
    invariant identical(term.clinic, tidied) and term.teams.is_empty()
    invariant every it in term.pairs { plan.pairs.has(it) or tidied.pinned_pairs.has(it) }

    _ = term.add_pair(pair)
  }

  spec pairs = term.pairs
  for id, team in plan.teams {
    invariant identical(term.clinic, tidied) and term.pairs == pairs
    invariant every done, it in term.teams { plan.teams.get(done) == it }
    invariant every done, it in plan.teams {
      _rest.has(done) or not promises.would_keep_rules(term, done, it)
    }

    _ = term.staff(id, team)
  }

  prove every id, team in plan.teams {
    if promises.can_stay(term, plan.teams, id, team) { term.teams.has(id) }
  } by {
    promises.has_room_for(term, plan.teams, id, team)
  }

  term
}

pub fn Term.pair_of(self, student: StudentId) -> Pair? {
  @pairs.first_where(pair => pair.has(student))
}

pub fn Term.open_cases(self) -> List<CaseId> {
  claim every id: CaseId {
    result.has(id) == (@clinic.cases.has(id) and not @teams.has(id))
  }

  @clinic.cases.keys().filter(id => not @teams.has(id))
}

fn Term.add_pair(edit self, pair: Pair) -> Bool {
  if not @clinic.students.has(pair.first) or not @clinic.students.has(pair.second) { return false }
  if @pairs.any(other => other.overlaps(pair)) or @clinic.splits_pinned_pair(pair) { return false }
  @pairs.push(pair)
  true
}

// Whether one of the pair has neither an exam nor another hearing that day.
pub fn Term.has_student_to_spare(self, pair: Pair, day: Date) -> Bool {
  booked = @teams.count((id, team) => team.pair == pair and @clinic.cases[id].hearings.has(day))
  booked < free_count(@clinic, pair, day)
}

// Whether the pair could take a case on top of those that they have.
pub fn Term.can_take(self, pair: Pair, case: Case) -> Bool {
  @pairs.has(pair)
    and pair_qualifies(@clinic, pair, case)
    and case.hearings.all(day => @has_student_to_spare(pair, day))
}

// Gives an open case to a team. Returns false, and changes nothing, if that would break a rule.
pub fn Term.staff(edit self, id: CaseId, team: Team) -> Bool {
  claim result == promises.would_keep_rules(old self, id, team)
  claim if result { @teams.get(id) == team } else { identical(self, old self) }
  claim every other: CaseId { other == id or @teams.get(other) == (old @teams).get(other) }
  claim identical(self, Term { ..old self, teams: @teams })
  claim promises.allows_nothing_new(old self, self)

  case = @clinic.cases.get(id) else return false
  if @teams.has(id) or not @can_take(team.pair, case) { return false }
  if not supervisor_qualifies(@clinic, team.supervisor, case) { return false }
  @teams[id] = team
  true
}

// Whether the rules let a supervisor attend a hearing, leaving aside the day's other hearings.
fn Term.allows(self, choice: Choice) -> Bool {
  claim result == promises.may_attend(@clinic, @teams, choice.case, choice.day, choice.supervisor)

  team = @teams.get(choice.case) else return false
  case = @clinic.cases[choice.case]
  case.hearings.has(choice.day) and match fit_for(@clinic, choice.supervisor, case, choice.day) {
    :barred => false
    :if_own => choice.supervisor == team.supervisor
    :free => true
  }
}

// Returns the term with those of the choices that the rules allow, in place of its own. If two
// clash, as in a file that was edited by hand, the earlier one stands.
pub fn Term.with_choices(self, wanted: [Choice]) -> Term {
  claim identical(result, Term { ..self, choices: result.choices })
  claim every choice in result.choices { wanted.has(choice) }
  claim if promises.can_all_be_kept(wanted) { promises.keeps_the_choices(wanted, result) }

  var kept = List<Choice>()
  for choice in wanted {
    if @allows(choice) and not kept.any(it => it == choice or it.clashes_with(choice)) {
      kept.push(choice)
    }
  }

  Term { ..self, choices: kept }
}

pub fn Term.chosen_for(self, id: CaseId, day: Date) -> SupervisorId? {
  @choices.first_where(it => it.is_for(id, day))?.supervisor
}

// Returns whom the director may choose for a hearing, including anyone she has chosen for it.
pub fn Term.choosable(self, id: CaseId, day: Date) -> List<SupervisorId> {
  claim every who: SupervisorId {
    result.has(who) == promises.may_be_chosen(self, id, day, who)
  }

  @clinic.supervisors.keys().filter(
    supervisor => @allows(Choice { case: id, day, supervisor })
      and not @choices.any(it => it.day == day and it.supervisor == supervisor and it.case != id)
  )
}

// Chooses who attends a hearing, or with none takes that choice off. Someone who can't be chosen
// changes nothing.
pub fn Term.choosing(self, id: CaseId, day: Date, chosen: SupervisorId?) -> Term {
  claim identical(result, Term { ..self, choices: result.choices })
  claim if chosen is some(who) and not promises.may_be_chosen(self, id, day, who) {
    identical(result, self)
  } else {
    result.chosen_for(id, day) == chosen
  }

  // The harm: one choice undoes another.
  claim every it: Choice {
    (it.case, it.day) == (id, day) or result.choices.has(it) == @choices.has(it)
  }

  var choices = @choices.filter(it => not it.is_for(id, day))
  if chosen is some(supervisor) {
    if not @choosable(id, day).has(supervisor) { return self }
    choices.push(Choice { case: id, day, supervisor })
  }

  Term { ..self, choices }
}

// Returns the term as it stands after an edit to the records. Each pair, team and choice stays if
// it's still allowed. If two hearings now clash, a pinned case keeps its team ahead of one that
// isn't, and then a case that wasn't edited ahead of one that was.
pub fn Term.with_records(self, clinic: Clinic) -> Term {
  claim promises.keeps_the_records(clinic, result.clinic)
  claim every pair in @pairs {
    result.pairs.has(pair)
      == (promises.is_enrolled(result.clinic, pair)
        and promises.keeps_pinned_partners(result.clinic, pair))
  }

  claim every pair in result.pairs { @pairs.has(pair) or result.clinic.pinned_pairs.has(pair) }
  claim every id, team in result.teams { @teams.get(id) == team }

  claim every id, team in @teams {
    if promises.can_stay(result, @teams, id, team) { result.teams.get(id) == team }
  }

  // The harm: a team is taken off a case that it could be given straight back.
  claim every id, team in @teams {
    result.teams.get(id) == team
      or not (result.teams.has(id) or promises.would_keep_rules(result, id, team))
  }

  claim promises.keeps_the_choices(@choices, result)

  var ids = @teams.keys().filter(id => clinic.cases.has(id))
  ids.sort_by(id => (clinic.cases[id].pins.is_empty(), clinic.cases[id] != @clinic.cases[id]))
  plan = Plan { pairs: @pairs, teams: Map.of(ids, id => (id, @teams[id])) }
  prove every id, team in @teams {
    if clinic.cases.has(id) { plan.teams.get(id) == team }
  }

  next = Term.following(clinic, plan)
  prove every id, team in @teams {
    if promises.can_stay(next, @teams, id, team) { next.teams.has(id) }
  } by {
    promises.has_room_for(next, @teams, id, team)
  }

  next.with_choices(@choices)
}

// Returns the term with these staffed cases given and pinned to a supervisor. Each keeps its pair.
pub fn Term.with_supervisor(self, ids: [CaseId], supervisor: SupervisorId) -> Term {
  proved require @clinic.supervisors.has(supervisor)
  proved require every id in ids {
    @teams.has(id) and not promises.is_conflicted_on(@clinic, :supervisor(supervisor), id)
  }

  claim identical(result.clinic, Clinic { ..@clinic, cases: result.clinic.cases })
  claim result.pairs == @pairs and promises.keeps_the_choices(@choices, result)
  claim every id: CaseId { result.clinic.cases.has(id) == @clinic.cases.has(id) }
  claim every id, case in @clinic.cases {
    pins = if ids.has(id) { Pins { ..case.pins, supervisor } } else { case.pins }
    identical(result.clinic.cases[id], Case { ..case, pins })
  }

  claim every id: CaseId {
    if ids.has(id) {
      result.teams.get(id) == Team { ..@teams[id], supervisor }
    } else {
      result.teams.get(id) == @teams.get(id)
    }
  }

  var clinic = copy @clinic, teams = copy @teams
  for id, edit case in clinic.cases {
    if ids.has(id) { case.pins.supervisor = supervisor }
  }

  for id, edit team in teams {
    if ids.has(id) { team.supervisor = supervisor }
  }

  Term { clinic, pairs: @pairs, teams, choices: [] }.with_choices(@choices)
}

// Returns the term with only the teams of cases that have someone pinned to them.
pub fn Term.pinned_part(self) -> Term {
  claim identical(result.clinic, @clinic)
  claim every id, team in result.teams { @teams.get(id) == team }

  // The harm: work that someone has begun is set aside, and has to compete for a team again.
  claim every id, _ in @teams { result.teams.has(id) == (@clinic.cases[id].pins != Pins {}) }

  teams = @teams.filter((id, _) => not @clinic.cases[id].pins.is_empty())
  plan = Plan { pairs: teams.map((_, team) => team.pair), teams }
  next = Term.following(@clinic, plan)
  prove every pair in next.pairs { @pairs.has(pair) }
  prove every _, team in plan.teams { next.pairs.has(team.pair) }
  prove every id, team in plan.teams { promises.can_stay(next, @teams, id, team) }
  prove every id, team in plan.teams { next.teams.has(id) } by {
    promises.has_room_for(next, @teams, id, team)
  }

  next
}

pub data SavedTerm { clinic: Clinic, plan: Plan, choices: List<Choice> = [] }

pub Term is Json

// A saved term may have been edited by hand, so its pins, teams and choices are checked again as
// it's loaded.
pub Term is StandIn {
  fn stand_in(self) -> SavedTerm {
    SavedTerm { clinic: @clinic, plan: Plan { pairs: @pairs, teams: @teams }, choices: @choices }
  }

  fn from_stand_in(take saved: SavedTerm) -> Term? {
    Term.following(saved.clinic, saved.plan).with_choices(saved.choices)
  }
}

// A reload, a backup and the planner's worker all get the term that was saved.
pub proof fn reads_back(term: Term) {
  claim if Term.from_stand_in(term.stand_in()) returns loaded {
    loaded is some(it)
      and identical(it.clinic, term.clinic)
      and (every id: CaseId { it.teams.get(id) == term.teams.get(id) })
      and (every choice: Choice { it.choices.has(choice) == term.choices.has(choice) })
      and every pair: Pair { it.pairs.has(pair) == term.pairs.has(pair) }
  }
}
