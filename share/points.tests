fn kept(parents: [Size], successes: [Size], award: Award) -> List<Int> {
  tally(Family(parents), successes, award).map(it => it.kept)
}

test "half passes up at each step, and the odd point stays put" {
  expect kept([0], [1], 100) == [50, 50]
  expect kept([0, 1, 2], [3], 100) == [12, 13, 25, 50]
  expect kept([0, 1], [2], 1) == [0, 0, 1]
}

test "points run out before the top of a long line" {
  expect kept([0, 1, 2, 3, 4, 5, 6, 7], [8], 100) == [0, 0, 1, 2, 3, 6, 13, 25, 50]
}

test "each success is halved by itself" { expect kept([0], [1, 1], 5) == [4, 6] }

test "points go to ancestors, and not to siblings or children" {
  totals = tally(Family([0, 0, 1, 3]), [1, 3], 100)
  expect totals.map(it => it.kept) == [75, 75, 0, 50, 0]
  expect totals[1] == Points { earned: 100, received: 50, passed_up: 75, kept: 75 }
}

test "a recipe receives what all of its remixes pass up, and the starting recipe passes nothing" {
  expect tally(Family([0, 1, 1]), [2, 3, 3, 1], 7) == [
    Points { earned: 0, received: 6, passed_up: 0, kept: 6 },
    Points { earned: 7, received: 9, passed_up: 6, kept: 10 },
    Points { earned: 7, received: 0, passed_up: 3, kept: 4 },
    Points { earned: 14, received: 0, passed_up: 6, kept: 8 },
  ]
}

expect kept([], [], 100) == [0]
expect Family([0, 0, 1, 3]).line_of(4) == [4, 3, 1, 0]
