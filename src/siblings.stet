// Decides which child gets which sibling discount.
import time { Date }
import ./money { Amount, Percent }
import ./sibling_rules { is_ranking, percent_due, position_is_rank, rank_of }

pub data Sibling { fee: Amount, born: Date, agreed: Percent? = none }

// Returns each child's discount. The children are ranked by fee, highest first, then by age, oldest
// first, and then by their order in the list. The first gets no discount, whatever was agreed.
pub fn discounts(siblings: [Sibling], scale: [Percent]) -> List<Percent> {
  claim result.size == siblings.size
  claim siblings.is_empty() or any top, highest in siblings {
    result[top] == 0 and siblings.all(other => other.fee <= highest.fee)
  }

  spec fees = siblings.map(sibling => sibling.fee)
  spec births = siblings.map(sibling => sibling.born)
  claim every i, sibling in siblings {
    result[i] == percent_due(rank_of(fees, births, i), sibling.agreed, scale)
  }

  var ranked = List.filled_by(siblings.size, i => i)
  ranked.sort_by(i => (-siblings[i].fee, siblings[i].born))
  prove is_ranking(ranked, fees, births)
  prove every at, i in ranked { rank_of(fees, births, i) == at } by {
    position_is_rank(ranked, fees, births, at)
  }

  var percents = List<Percent>.filled(siblings.size, 0)
  for rank in 1..ranked.size {
    invariant siblings.is_empty() or percents[ranked[0]] == 0
    invariant every at in 1..rank {
      percents[ranked[at]] == percent_due(at, siblings[ranked[at]].agreed, scale)
    }

    percents[ranked[rank]] = siblings[ranked[rank]].agreed else discount_at(rank, scale)
  }

  percents
}

// The scale starts at rank 1, the second child, and its last step goes on for any more children.
fn discount_at(rank: Int, scale: [Percent]) -> Percent {
  if scale.is_empty() { 0 } else { scale[min(rank, scale.size) - 1] }
}
