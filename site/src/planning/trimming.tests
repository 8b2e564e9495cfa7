import ./rota { RotaCase }

// The first of two supervisors has every case, and none has a hearing.
fn lopsided(lengths: [Int]) -> Rota {
  cases = lengths.map(hours => RotaCase {
    hours,
    pair: 0,
    able: [0, 1],
    held_by: 0,
    days: [],
    away: [],
    rivals: [],
    familiar: [0],
    conflicted_pairs: [],
    conflicted_supervisors: [],
  })

  Rota { cases, days: [], pair_count: 1, supervisor_count: 2 }
}

test "two handovers do in place of three if hours are an average case apart, and no further" {
  three = [1, 1, 1, 0, 0, 0]
  close = lopsided([20, 20, 20, 25, 25, 10])
  expect trim(close, close.draft(three)).chosen == [0, 0, 0, 1, 1, 0]

  apart = lopsided([20, 20, 20, 25, 25, 11])
  expect trim(apart, apart.draft(three)).chosen == three
}
