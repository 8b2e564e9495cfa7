// Chooses the pairs and their cases together, since who should be partners depends on what the
// cases need. The students sit two to a desk, and each job lies on one desk or on none.
import random { Rng }
import ../rules/clinic { CaseId, Pair }
import ../rules/term { Term }
import ./puzzle { Duo, Puzzle }
import ./search

// Desk 0 has seats 0 and 1, and so on. With an odd number of students, the last seat has no desk.
type Seating { seats: List<Int>, desk_of_job: List<Int?> }

// Each field matters more than all those after it.
type Cost {
  newly_open_pinned: Int = 0,
  open_pinned: Int = 0,
  newly_open: Int = 0,
  open: Int = 0,
  unevenness_and_upheaval: Int,
}

Cost is Ordered

pub data Pairing { pairs: List<Pair>, holders: Map<CaseId, Pair> }

pub fn choose_pairs(term: Term, steps: Size, minds_changes: Bool = true) -> Pairing {
  puzzle = Puzzle(term)
  var seating = Seating(puzzle)
  if not puzzle.jobs.is_empty() {
    seating = search.improve(
      seating,
      steps,
      it => it.cost(puzzle, minds_changes),
      (it, rng) => it.alter(puzzle, edit rng),
    )
  }

  pairs = seating.seats.chunks(2)
    .filter(desk => desk.size == 2)
    .map(desk => Pair.between(puzzle.students[desk[0]], puzzle.students[desk[1]]))
  var holders = Map<CaseId, Pair>()
  for job, place in seating.desk_of_job {
    if place is some(desk) { holders[puzzle.jobs[job].id] = pairs[desk] }
  }

  Pairing { pairs, holders }
}

// Starts from the present pairs and teams.
fn Seating.new(puzzle: Puzzle) -> Seating {
  var seats = puzzle.present_pairs.flat_map(((one, other)) => [one, other])
  for student in 0..puzzle.students.size {
    if not seats.has(student) { seats.push(student) }
  }

  desk_of_job: List<Int?> = puzzle.jobs.map(job => puzzle.present_pairs.find(try job.held_by))
  var seating = Seating { seats, desk_of_job }
  seating.place_open_jobs(puzzle)
  seating
}

fn Seating.desk_count(self) -> Size { @seats.size / 2 }
fn Seating.duo_at(self, desk: Int) -> Duo { (@seats[2 * desk], @seats[2 * desk + 1]) }

fn Seating.seat_of(self, student: Int) -> Int {
  @seats.find(student) else panic("every student has a seat")
}

fn Seating.is_at(self, duo: Duo, desk: Int) -> Bool {
  (one, other) = @duo_at(desk)
  duo == (one, other) or duo == (other, one)
}

fn Seating.fits(self, puzzle: Puzzle, job: Int, desk: Int) -> Bool {
  (one, other) = @duo_at(desk)
  puzzle.jobs[job].is_able[one][other] and puzzle.jobs[job].hearings.all(hearing => {
    booked = hearing.rivals.count(rival => @desk_of_job[rival] == desk)
    booked < Int(hearing.is_free[one]) + Int(hearing.is_free[other])
  })
}

fn Seating.hours_by_desk(self, puzzle: Puzzle) -> List<Int> {
  var hours = List.filled(@desk_count(), 0)
  for job, place in @desk_of_job {
    if place is some(desk) { hours[desk] += puzzle.jobs[job].hours }
  }

  hours
}

// Puts each open job on the least busy desk that it fits.
fn Seating.place_open_jobs(edit self, puzzle: Puzzle) {
  var hours = @hours_by_desk(puzzle)
  for job in 0..puzzle.jobs.size {
    if @desk_of_job[job] is not none { continue }
    desks = List.filled_by(@desk_count(), desk => desk).filter(desk => @fits(puzzle, job, desk))
    lightest = desks.min_by(desk => hours[desk]) else continue
    @desk_of_job[job] = lightest
    hours[lightest] += puzzle.jobs[job].hours
  }
}

// Seats two students together, by having one change places with the other's neighbor. Returns
// their desk.
fn Seating.unite(edit self, duo: Duo, edit rng: Rng) -> Int {
  var staying = @seat_of(duo.0), moving = @seat_of(duo.1)
  if rng.chance(0.5) { (staying, moving) = (moving, staying) }
  if staying / 2 == @desk_count() { (staying, moving) = (moving, staying) }
  @seats.swap(moving, if staying % 2 == 0 { staying + 1 } else { staying - 1 })
  staying / 2
}

fn Seating.trade_caseloads(edit self, one: Int, other: Int) {
  for edit place in @desk_of_job {
    if place == one { place = other } else if place == other { place = one }
  }
}

// Makes one random change, and then moves whichever jobs no longer fit.
fn Seating.alter(edit self, puzzle: Puzzle, edit rng: Rng) {
  chosen = rng.below(puzzle.jobs.size)
  match rng.below(7) {
    0 => @desk_of_job[chosen] = @unite(search.pick(puzzle.jobs[chosen].able, edit rng), edit rng)
    1 => _ = @unite(search.pick(puzzle.possible_pairs, edit rng), edit rng)
    2 => @trade_caseloads(rng.below(@desk_count()), rng.below(@desk_count()))
    3 | 4 => @desk_of_job[chosen] = rng.below(@desk_count())
    else => @desk_of_job.swap(chosen, rng.below(puzzle.jobs.size))
  }

  // The chosen job is checked last, so that it can push a rival off its new desk.
  for offset in 1..=puzzle.jobs.size {
    job = (chosen + offset) % puzzle.jobs.size
    if @desk_of_job[job] is some(desk) and not @fits(puzzle, job, desk) { @desk_of_job[job] = none }
  }

  @place_open_jobs(puzzle)
}

fn Seating.cost(self, puzzle: Puzzle, minds_changes: Bool) -> Cost {
  upheaval = if minds_changes { @upheaval(puzzle) } else { 0 }
  var cost = Cost { unevenness_and_upheaval: search.unevenness(@hours_by_desk(puzzle)) + upheaval }

  for position, job in puzzle.jobs {
    if @desk_of_job[position] is not none { continue }
    cost.open += 1
    cost.open_pinned += Int(job.is_pinned)
    cost.newly_open += Int(job.held_by is not none)
    cost.newly_open_pinned += Int(job.is_pinned and job.held_by is not none)
  }

  cost
}

// Prices the changes to the present teams. At this price, two pairs only trade cases if their
// hours are more than half a typical case apart. Parting a pair costs as much as moving ten cases.
fn Seating.upheaval(self, puzzle: Puzzle) -> Int {
  var moved = 0
  for position, job in puzzle.jobs {
    if job.held_by is some(duo) and @desk_of_job[position] is some(desk) and not @is_at(duo, desk) {
      moved += 1
    }
  }

  parted = puzzle.present_pairs.count(((one, other)) => @seat_of(one) / 2 != @seat_of(other) / 2)
  typical_hours = puzzle.jobs.sum(job => job.hours) / puzzle.jobs.size
  (moved + 10 * parted) * (1 + typical_hours * typical_hours / 16)
}
