// How tests judge a plan. These go by what the page shows, and share nothing with the costs that
// the searches go by, so that one slip can't change both.
import ../rules/cover { Cover, staffed_hearings }
import ../rules/term { Term }
import ../rules/trails
import ../rules/workload

// Returns how many hearings have no supervisor, and how many have a stand-in.
pub fn gaps_and_stand_ins(term: Term) -> (Int, Int) {
  cover = Cover(term)
  stand_ins = staffed_hearings(term)
    .count(((id, day)) => cover.at(id, day) is some(who) and who != term.teams[id].supervisor)
  (cover.gaps(term).size, stand_ins)
}

pub fn screens_in(term: Term) -> Int {
  trails.follow_all(term, Cover(term)).count(trail => trail.needs_screen())
}

// The fewest hours come first.
pub fn pair_hours(term: Term) -> List<Int> {
  term.pairs.map(pair => workload.of_pair(term, pair).hours).sorted()
}

// These are in the order in which the supervisors were entered.
pub fn supervisor_hours(term: Term) -> List<Int> {
  term.clinic.supervisors.keys().map(id => workload.of_supervisor(term, id).hours)
}

// Adds up the squares of the differences between each two of the totals.
pub fn differences(hours: [Int]) -> Int {
  hours.sum(one => hours.sum(other => (one - other).pow(2)))
}
