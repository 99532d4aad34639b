// Scores a matching by everyone's true wishes. The lists that were handed in play no part.
import ./cast { Apprentice, Seat, class_size, seats }
import ./registrar { Matching }
import ./wishes { Ranking, Wishes, place }

pub const points_by_place: [Int; class_size] = [10, 7, 5, 3, 2, 1]

pub fn points(ranking: Ranking, partner: Seat?) -> Int {
  claim if partner is none { result == 0 }
  claim if partner is some(seat) {
    any at in 0..class_size { ranking[at] == seat and result == [10, 7, 5, 3, 2, 1][at] }
  }

  if partner is some(seat) { points_by_place[place(ranking, seat)] } else { 0 }
}

// A partner who is truly liked better is always worth more.
pub proof fn better_partners_score_more(ranking: Ranking, better: Seat, worse: Seat) {
  require place(ranking, better) < place(ranking, worse)

  claim points(ranking, better) > points(ranking, worse)
}

// An apprentice's points, and her familiar's, which break a tie.
pub data Score { own: Int, familiar: Int }

Score is Ordered

pub fn score(wishes: Wishes, matching: Matching, apprentice: Apprentice) -> Score {
  claim result.own == points(wishes.apprentices[apprentice], matching.familiars[apprentice])
  claim result.familiar
    == if matching.familiars[apprentice] is some(animal) {
      points(wishes.animals[animal], apprentice)
    } else {
      0
    }

  animal = matching.familiars[apprentice] else return Score { own: 0, familiar: 0 }
  Score {
    own: points(wishes.apprentices[apprentice], animal),
    familiar: points(wishes.animals[animal], apprentice),
  }
}

pub spec fn beats(first: Score, second: Score) -> Bool {
  first.own > second.own or (first.own == second.own and first.familiar > second.familiar)
}

// One more than the number of scores that beat this one.
fn rank_among(all_scores: [Score], own: Score) -> Int {
  claim result == 1 + all_scores.count(other => beats(other, own))

  1 + all_scores.count(other => other > own)
}

proof fn some_score_is_unbeaten(all_scores: [Score]) {
  require all_scores.size > 0

  claim any best in all_scores {
    every other in all_scores { not beats(other, best) }
  }

  if all_scores.size > 1 { some_score_is_unbeaten(all_scores[1..]) }
}

// `rank` counts from 1, and equal scores share it.
pub data Standing { rank: Int, apprentice: Apprentice, score: Score }

pub fn standings(wishes: Wishes, matching: Matching) -> List<Standing> {
  // Each apprentice has one row, with the score that her true wishes give.
  claim result.size == class_size
  claim every seat in 0..class_size {
    any row in result { row.apprentice == seat }
  }

  claim every row in result { row.score == score(wishes, matching, row.apprentice) }

  // Her place is one more than the number who beat her, and the best come first.
  claim every row in result {
    row.rank == 1 + result.count(rival => beats(rival.score, row.score))
  }

  claim every at in 1..result.size { result[at - 1].rank <= result[at].rank }

  ranked(seats.map(apprentice => score(wishes, matching, apprentice)))
}

// Places the apprentices by these scores, which are in seat order.
pub fn ranked(all_scores: [Score]) -> List<Standing> {
  require all_scores.size == class_size

  claim result.size == class_size
  claim every seat in 0..class_size {
    any row in result { row.apprentice == seat }
  }

  claim every row in result { row.score == all_scores[row.apprentice] }
  claim every row in result {
    row.rank == 1 + result.count(rival => beats(rival.score, row.score))
  }

  claim every at in 1..result.size { result[at - 1].rank <= result[at].rank }

  rows = seats.map(apprentice => Standing {
    rank: rank_among(all_scores, all_scores[apprentice]),
    apprentice,
    score: all_scores[apprentice],
  })

  prove every row in rows {
    row.rank == 1 + rows.count(rival => beats(rival.score, row.score))
  }

  rows.sorted_by(standing => standing.rank)
}

// Those who win the prize, or share it.
pub fn winners(wishes: Wishes, matching: Matching) -> List<Apprentice> {
  claim every seat in 0..class_size {
    result.has(seat) == every rival in 0..class_size {
      not beats(score(wishes, matching, rival), score(wishes, matching, seat))
    }
  }

  // Somebody always wins.
  claim not result.is_empty()

  leaders(seats.map(apprentice => score(wishes, matching, apprentice)))
}

// Those in first place by these scores, which are in seat order.
pub fn leaders(all_scores: [Score]) -> List<Apprentice> {
  require all_scores.size == class_size

  claim not result.is_empty()
  claim every seat in 0..class_size {
    result.has(seat)
      == every rival in 0..class_size { not beats(all_scores[rival], all_scores[seat]) }
  }

  rows = ranked(all_scores)
  prove every row in rows {
    (row.rank == 1) == every rival in rows { not beats(rival.score, row.score) }
  }

  proof some_score_is_unbeaten(rows.map(row => row.score))
  rows.filter(row => row.rank == 1).map(row => row.apprentice)
}
