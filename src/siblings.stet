// Decides which child gets which sibling discount.
import time { Date }
import ./money { Amount, Percent }

pub data Sibling { fee: Amount, born: Date, agreed: Percent? = none }

// Returns each child's discount. The children are ranked by fee, highest first, then by age, oldest
// first, and then by their order in the list. The first gets no discount, whatever was agreed.
pub fn discounts(siblings: [Sibling], scale: [Percent]) -> List<Percent> {
  claim result.size == siblings.size
  claim siblings.is_empty() or any top, highest in siblings {
    result[top] == 0 and siblings.all(other => other.fee <= highest.fee)
  }

  var ranked = List.filled_by(siblings.size, i => i)
  ranked.sort_by(i => (-siblings[i].fee, siblings[i].born))

  var percents = List<Percent>.filled(siblings.size, 0)
  for rank in 1..ranked.size {
    invariant siblings.is_empty() or percents[ranked[0]] == 0

    percents[ranked[rank]] = siblings[ranked[rank]].agreed else discount_at(rank, scale)
  }

  percents
}

// The scale starts at rank 1, the second child, and its last step goes on for any more children.
fn discount_at(rank: Int, scale: [Percent]) -> Percent {
  if scale.is_empty() { 0 } else { scale[min(rank, scale.size) - 1] }
}
