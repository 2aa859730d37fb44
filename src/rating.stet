// Picks the two steps to offer, for the partner and for the coach. Each rates steps in its own way.
import ./couple { Offer, Step }

// How good a step is for whoever rated it. `tiebreak` only counts between steps of the same worth.
pub data Rating { step: Step, worth: Int, tiebreak: Int }

// The higher that a step ranks, the better it is. The usual order settles any tie that's left, so
// no two steps have the same rank.
pub fn Rating.rank(self) -> (Int, Int, Int) { (@worth, @tiebreak, -Int(@step)) }

pub data TwoBest { best: Rating, lesser: Rating } where best.step != lesser.step

// They're offered in the usual order, which doesn't give away the one that the leader hopes for.
pub fn TwoBest.offer(self) -> Offer {
  Offer { first: @best.step, second: @lesser.step }.in_usual_order()
}

pub fn two_best(ratings: [Rating]) -> TwoBest {
  proved require ratings.size >= 2, ratings[0].step != ratings[1].step
  claim ratings.has(result.best) and ratings.has(result.lesser)
  claim result.lesser.rank() < result.best.rank()
  claim every rated in ratings {
    if rated.step != result.best.step { rated.rank() <= result.lesser.rank() }
  }

  best = ratings.max_by(rated => rated.rank()) else panic("there's a legal step")
  others = ratings.filter(rated => rated.step != best.step)
  lesser = others.max_by(rated => rated.rank()) else panic("there's a second legal step")
  TwoBest { best, lesser }
}
