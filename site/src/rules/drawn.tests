// Small clinics and terms that are drawn from a seed.
import random { Rng }
import ./clinic { Clinic, Pins, SupervisorId }
import ./fixtures { clinic_of, matter, numbered_students, pair_of, student, supervisor }
import ./names { Name }
import ./term { Plan, Team, Term }

pub fn some_of<T: Copy + Owned>(choices: [T], chance: F64, edit rng: Rng) -> List<T> {
  choices.filter(_ => rng.chance(chance))
}

pub fn several<T: Copy + Owned>(choices: [T], count: Size, edit rng: Rng) -> List<T> {
  var shuffled: List<T> = choices.map(it => it)
  rng.shuffle(edit shuffled)
  shuffled[..count]
}

// There are few employers, languages and days, so that they often collide.
pub fn crowded_clinic(seed: Int) -> Clinic {
  var rng = random.new(seed)
  firms: List<Text> = ["Acme", "Bolt", "Crown"]
  languages: List<Text> = ["Thai", "Urdu"]
  days = [1, 2, 3]

  students = List.filled_by(
    4 + rng.below(3),
    n => student(
      "Student {n}",
      worked: some_of(firms, 0.25, edit rng),
      speaks: some_of(languages, 0.4, edit rng),
      exams: some_of(days, 0.5, edit rng),
    ),
  )
  supervisors =
    List.filled_by(2, n => supervisor("Supervisor {n}", worked: some_of(firms, 0.2, edit rng)))
  cases = List.filled_by(
    5,
    n => matter(
      "Case {n}",
      hours: 10 + rng.below(50),
      parties: some_of(firms, 0.3, edit rng),
      needs: some_of(languages, 0.3, edit rng),
      heard: some_of(days, 0.4, edit rng),
    ),
  )

  var records = clinic_of(students, supervisors, cases)
  if rng.chance(0.3) { records.pin_pair(pair_of(1, 3)) }
  records
}

// Pins one student, two, a supervisor or a whole team to about half of the cases. As on the page,
// nothing stops a pin that can't be kept.
pub fn pinned_clinic(seed: Int) -> Clinic {
  var rng = random.new(seed + 1)
  var records = crowded_clinic(seed)
  if rng.chance(0.2) { records.pin_pair(pair_of(0, 2)) }

  var students = records.students.keys()
  for _, edit case in records.cases {
    if rng.chance(0.4) { continue }
    rng.shuffle(edit students)
    case.pins = Pins {
      students: students[..rng.below(3)],
      supervisor: if rng.chance(0.4) { SupervisorId(rng.below(2)) } else { none },
    }
  }

  records
}

// About half of the ties, such as "Acme Foods", only look like a party. Some have been told apart.
pub fn doubtful_clinic(seed: Int) -> Clinic {
  var rng = random.new(seed + 2)
  var records = pinned_clinic(seed)
  for _, edit person in records.students { blur(edit person.employers, edit rng) }
  for _, edit person in records.supervisors { blur(edit person.employers, edit rng) }
  if rng.chance(0.3) { records.told_apart.push((Name("Acme"), Name("Acme Foods"))) }
  records
}

fn blur(edit employers: List<Name>, edit rng: Rng) {
  for edit employer in employers {
    if rng.chance(0.6) { employer = Name("{employer.text} Foods") }
  }
}

// Pairs and staffs a clinic at random, with none of the planner's care to avoid ethical screens.
pub fn haphazard_term(clinic: Clinic, seed: Int) -> Term {
  var rng = random.new(seed)
  var pairs = clinic.possible_pairs()
  rng.shuffle(edit pairs)
  var term = Term.following(clinic, Plan { pairs })

  var teams =
    term.pairs.flat_map(pair => clinic.supervisors.keys().map(id => Team { pair, supervisor: id }))
  for id, _ in clinic.cases {
    rng.shuffle(edit teams)
    for team in teams { _ = term.staff(id, team) }
  }

  term
}

// Up to four supervisors, who are often away, conflicted or in doubt, and cases that are often
// heard on the same day.
pub fn busy_clinic(seed: Int) -> Clinic {
  var rng = random.new(seed + 3)
  firms: List<Text> = ["Acme", "Bolt", "Crown"]
  days = [1, 2, 3]

  supervisors = List.filled_by(
    2 + rng.below(3),
    n => supervisor(
      "Supervisor {n}",
      worked: some_of(firms, 0.4, edit rng),
      away: some_of(days, 0.2, edit rng),
    ),
  )
  cases = List.filled_by(
    5,
    n => matter(
      "Case {n}",
      hours: 10 + rng.below(90),
      parties: some_of(firms, 0.35, edit rng),
      heard: some_of(days, 0.55, edit rng),
    ),
  )

  var records = clinic_of(numbered_students(6), supervisors, cases)
  for _, edit person in records.supervisors { blur(edit person.employers, edit rng) }
  if rng.chance(0.3) { records.told_apart.push((Name("Acme"), Name("Acme Foods"))) }
  records
}

pub fn busy_term(seed: Int) -> Term { haphazard_term(busy_clinic(seed), seed) }

// Tries a supervisor at random for about a third of the hearings.
pub fn with_some_choices(term: Term, seed: Int) -> Term {
  var rng = random.new(seed + 4)
  var chosen = copy term
  for id, case in term.clinic.cases {
    for day in some_of(case.hearings, 0.35, edit rng) {
      chosen = chosen.choosing(id, day, rng.choice(term.clinic.supervisors.keys()))
    }
  }

  chosen
}
