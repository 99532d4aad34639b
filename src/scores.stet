// Scores a matching by everyone's true wishes. The lists that were handed in play no part.
import ./cast { Apprentice, Seat, class_size, seats }
import ./registrar { Matching }
import ./wishes { Ranking, Wishes, place }

pub const points_by_place: [Int; class_size] = [10, 7, 5, 3, 2, 1]

pub fn points(ranking: Ranking, partner: Seat?) -> Int {
  claim (result == 0) == (partner is none)
  claim 0 <= result <= 10

  if partner is some(seat) { points_by_place[place(ranking, seat)] } else { 0 }
}

// A partner who is truly liked better is always worth more.
pub proof fn better_partners_score_more(ranking: Ranking, better: Seat, worse: Seat) {
  require place(ranking, better) < place(ranking, worse)

  claim points(ranking, better) > points(ranking, worse)
}

// An apprentice's points, and her familiar's, which break a tie.
pub data Score { own: Int, familiar: Int }

Score is Ordered

pub fn score(wishes: Wishes, matching: Matching, apprentice: Apprentice) -> Score {
  claim result.own == points(wishes.apprentices[apprentice], matching.familiars[apprentice])

  animal = matching.familiars[apprentice] else return Score { own: 0, familiar: 0 }
  Score {
    own: points(wishes.apprentices[apprentice], animal),
    familiar: points(wishes.animals[animal], apprentice),
  }
}

// `rank` counts from 1, and equal scores share it.
pub data Standing { rank: Int, apprentice: Apprentice, score: Score }

pub fn standings(wishes: Wishes, matching: Matching) -> List<Standing> {
  all_scores = seats.map(apprentice => score(wishes, matching, apprentice))
  seats
    .map(apprentice => Standing {
      rank: 1 + all_scores.count(other => other > all_scores[apprentice]),
      apprentice,
      score: all_scores[apprentice],
    })
    .sorted_by(standing => standing.rank)
}
