test "a member's entries add up, and a tie shares a place" {
  scores = [("di", 0), ("ann", 30), ("bo", 50), ("cy", 40), ("ann", 20)]
  places = rank(scores.map(((member_id, points)) => Score { member_id, points }))
  expect places.map(it => "{it.place} {it.member_id} {it.points}")
    == ["1 ann 50", "1 bo 50", "3 cy 40", "4 di 0"]
}

expect rank([]).is_empty()
