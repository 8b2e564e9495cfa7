// The sentences in which the page explains the rules' answers. They never name a party, so the
// board can be shown or printed without giving away who is behind a code name.
import locale
import time { Date }
import ../rules/changes { Change }
import ../rules/clinic { Case, CaseId, Clinic, Pair, StudentId, SupervisorId }
import ../rules/cover { Excuse }
import ../rules/names { Name }
import ../rules/obstacles { Blocker, Obstacle, barred_by }
import ../rules/takeover { Takeover }
import ../rules/term { Choice, Team }

pub fn short_date(day: Date) -> Text { locale.date(day, :month_and_day) }

// The year is shown so that a mistyped one can be seen.
pub fn dates_text(days: [Date]) -> Text { days.map(day => locale.date(day)).join(" · ") }

pub fn names_text(listed: [Name]) -> Text { names.texts(listed).join(" · ") }

pub fn code_names_text(clinic: Clinic, ids: [CaseId]) -> Text {
  locale.list(ids.map(id => clinic.cases[id].code_name))
}

pub fn obstacle_text(clinic: Clinic, case: Case, obstacle: Obstacle) -> Text {
  match obstacle {
    :no_supervisors => "The clinic has no supervisors yet."
    :supervisors_conflicted => "Every supervisor is conflicted."
    :pinned_supervisor_conflicted(id) =>
      "Its pinned supervisor, {clinic.supervisors[id].name}, is conflicted."
    :too_few_students => "The clinic needs at least two students."
    :too_many_barred(ids) =>
      "Fewer than two students are clear of conflicts. {why_barred(clinic, case, ids)}"
    :pinned_student_barred(id) =>
      "A student who is pinned to it is ruled out. {why_barred(clinic, case, [id])}"
    :no_speaker(language) => "No student speaks {language.text}."
    :speakers_barred(language, ids) =>
      "Everyone who speaks {language.text} is ruled out. {why_barred(clinic, case, ids)}"
    :all_in_exams(day) =>
      "Every student who is clear of conflicts has an exam on {short_date(day)}."
    :no_two_together => "No two students who are clear of conflicts cover its languages and hearings while keeping to the pins."
    :not_paired_yet => "The students who could take it haven't been paired yet."
    :not_partners(pair) => "None of the present pairs qualifies. {clinic.pair_name(pair)} would, but they aren't partners."
    :pairs_booked =>
      "Each pair that qualifies is already due at another hearing on one of its days."
    :unanswered(:student(id)) => awaited_text(clinic.name_of(id))
    :unanswered(:supervisor(id)) => awaited_text(clinic.supervisors[id].name)
  }
}

fn awaited_text(name: Str) -> Text { "{name}'s possible conflict awaits your answer." }

fn why_barred(clinic: Clinic, case: Case, students: [StudentId]) -> Text {
  sentences = students.map(id => {
    if barred_by(clinic, id, case) is some(partner) and partner != id {
      "{clinic.name_of(id)}'s pinned partner, {clinic.name_of(partner)}, is conflicted."
    } else {
      "{clinic.name_of(id)} is conflicted."
    }
  })

  sentences.join(" ")
}

pub fn change_text(clinic: Clinic, change: Change) -> Text {
  match change {
    :paired(pair) => "{clinic.pair_name(pair)} become partners."
    :parted(pair) => "{clinic.pair_name(pair)} are no longer partners."
    :staffed(id, team) => "{clinic.cases[id].code_name} goes to {team_text(clinic, team)}."
    :opened(id) => "{clinic.cases[id].code_name} is open again."
    :moved(id, pair) => "{clinic.cases[id].code_name} moves to {clinic.pair_name(pair)}."
    :handed_over(id, to) =>
      "{clinic.cases[id].code_name} is now supervised by {clinic.supervisors[to].name}."
  }
}

pub fn team_text(clinic: Clinic, team: Team) -> Text {
  "{clinic.pair_name(team.pair)}, under {clinic.supervisors[team.supervisor].name}"
}

pub fn blocker_text(clinic: Clinic, pair: Pair, blocker: Blocker) -> Text {
  match blocker {
    :conflict(id) => "{clinic.name_of(id)} is conflicted, which rules out {clinic.name_of(pair.other_than(id))} too."
    :unanswered(id) => "{clinic.name_of(id)}'s possible conflict is unanswered, which holds back {clinic.name_of(pair.other_than(id))} too."
    :language(language) => "Neither speaks {language.text}."
    :exams(day) => "Both have exams on {short_date(day)}."
    :booked(day) => "Whoever is free on {short_date(day)} is due at another hearing."
    :pinned_to(id) => "The case is pinned to {clinic.name_of(id)}."
  }
}

pub fn excuse_text(clinic: Clinic, supervisor: SupervisorId, excuse: Excuse) -> Text {
  name = clinic.supervisors[supervisor].name
  match excuse {
    :away => "{name} is away."
    :conflicted => "{name} is conflicted."
    :unanswered => awaited_text(name)
    :elsewhere(id) => "{name} is at {clinic.cases[id].code_name}'s hearing."
  }
}

pub fn handed_over_text(clinic: Clinic, to: SupervisorId, taken: [CaseId]) -> Text {
  "Handed over to {clinic.supervisors[to].name}: {code_names_text(clinic, taken)}."
}

// This is empty if the colleague can take all of her cases.
pub fn staying_text(clinic: Clinic, from: SupervisorId, to: SupervisorId, offer: Takeover) -> Text {
  (holder, colleague) = (clinic.supervisors[from].name, clinic.supervisors[to].name)
  reasons = [
    (offer.conflicted, "{colleague} is conflicted."),
    (offer.unanswered, awaited_text(colleague)),
  ]

  reasons
    .filter(((ids, _)) => not ids.is_empty())
    .map(((ids, reason)) => "{holder} keeps {code_names_text(clinic, ids)}, since {reason}")
    .join(" ")
}

pub fn ended_choices_text(clinic: Clinic, ended: [Choice]) -> Text {
  hearings = locale.list(
    ended.map(it => "{clinic.cases[it.case].code_name}'s hearing on {short_date(it.day)}")
  )
  if ended.size == 1 {
    "Your choice of who attends {hearings} has ended."
  } else {
    "Your choices of who attends {hearings} have ended."
  }
}

pub fn reopened_text(clinic: Clinic, opened: [CaseId]) -> Text {
  "That change reopened {code_names_text(clinic, opened)}."
}

pub fn refused_teams_text(clinic: Clinic, opened: [CaseId]) -> Text {
  code_names = code_names_text(clinic, opened)
  if opened.size == 1 {
    "Reopened {code_names}, since the team that was saved breaks a rule."
  } else {
    "Reopened {code_names}, since the teams that were saved break a rule."
  }
}

pub const stale_run_text = "The clinic changed while the planner was working. Run it again."
