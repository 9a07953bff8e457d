// Ranks members by what their entries kept.

pub data Score { member_id: Text, points: Int }
pub data Place { member_id: Text, points: Int, place: Int }

spec fn total_of(scores: [Score], member_id: Str) -> Int {
  scores.sum(score => if score.member_id == member_id { score.points } else { 0 })
}

// Takes a score for each entry, and returns a place for each member, with the best first.
pub fn rank(scores: [Score]) -> List<Place> {
  // Everyone who has an entry is listed once, with all of their entries' points.
  claim every score in scores { result.any(it => it.member_id == score.member_id) }
  claim every i in 0..result.size {
    every j in 0..i { result[i].member_id != result[j].member_id }
  }

  claim every it in result { it.points == total_of(scores, it.member_id) }

  // Nobody else is listed, and the places hold all the points between them.
  claim every it in result { scores.any(score => score.member_id == it.member_id) }
  claim result.sum(it => it.points) == scores.sum(score => score.points)

  // A member is behind just those who have more points, so a tie shares a place.
  claim every it in result {
    it.place == 1 + result.count(other => other.points > it.points)
  }

  claim every i in 1..result.size { result[i - 1].points >= result[i].points }

  totals = add_up(scores)
  var places = totals.map((member_id, points) => Place {
    member_id,
    points,
    place: 1 + totals.count((_, others) => others > points),
  })

  places.sort_by(it => -it.points)
  places
}

fn add_up(scores: [Score]) -> Map<Text, Int> {
  claim every score in scores { result.has(score.member_id) }
  claim every member_id, points in result { points == total_of(scores, member_id) }
  claim every member_id, _ in result { scores.any(score => score.member_id == member_id) }
  claim result.values().sum() == scores.sum(score => score.points)

  var totals = Map<Text, Int>()
  for done, score in scores {
    invariant every id: Text { (totals.get(id) else 0) == total_of(scores[..done], id) }

    totals.get_or_insert(score.member_id, 0) += score.points
  }

  totals
}
