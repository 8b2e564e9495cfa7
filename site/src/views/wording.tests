import messages
import ../rules/clinic { CaseId, SupervisorId }
import ../rules/fixtures { march, pair_of, team_of }
import ./pages { small_term }

with Intl = messages.English {}

const ana = StudentId(0)

// Ana is conflicted on Kite, through a party that none of these sentences may name.
test "each obstacle has its sentence" {
  clinic = small_term().clinic
  listed: List<Obstacle> = [
    :no_supervisors,
    :supervisors_conflicted,
    :pinned_supervisor_conflicted(SupervisorId(1)),
    :too_few_students,
    :too_many_barred([ana]),
    :pinned_student_barred(ana),
    :no_speaker(Name("Thai")),
    :speakers_barred(Name("Spanish"), [ana]),
    :all_in_exams(march(4)),
    :no_two_together,
    :not_paired_yet,
    :not_partners(pair_of(1, 4)),
    :pairs_booked,
    :unanswered(:student(ana)),
    :unanswered(:supervisor(SupervisorId(1))),
  ]

  expect listed.map(obstacle => obstacle_text(clinic, clinic.cases[CaseId(2)], obstacle)) == [
    "The clinic has no supervisors yet.",
    "Every supervisor is conflicted.",
    "Its pinned supervisor, Sam, is conflicted.",
    "The clinic needs at least two students.",
    "Fewer than two students are clear of conflicts. Ana is conflicted.",
    "A student who is pinned to it is ruled out. Ana is conflicted.",
    "No student speaks Thai.",
    "Everyone who speaks Spanish is ruled out. Ana is conflicted.",
    "Every student who is clear of conflicts has an exam on Mar 4.",
    "No two students who are clear of conflicts cover its languages and hearings while keeping to the pins.",
    "The students who could take it haven't been paired yet.",
    "None of the present pairs qualifies. Ben & Ed would, but they aren't partners.",
    "Each pair that qualifies is already due at another hearing on one of its days.",
    "Ana's possible conflict awaits your answer.",
    "Sam's possible conflict awaits your answer.",
  ]
}

test "each change has its sentence" {
  kite = CaseId(2)
  listed: List<Change> = [
    :paired(pair_of(1, 4)),
    :parted(pair_of(0, 1)),
    :staffed(kite, team_of(1, 4, under: 1)),
    :opened(kite),
    :moved(kite, pair_of(1, 4)),
    :handed_over(kite, SupervisorId(1)),
  ]

  expect listed.map(change => change_text(small_term().clinic, change)) == [
    "Ben & Ed become partners.",
    "Ana & Ben are no longer partners.",
    "Kite goes to Ben & Ed, under Sam.",
    "Kite is open again.",
    "Kite moves to Ben & Ed.",
    "Kite is now supervised by Sam.",
  ]
}
