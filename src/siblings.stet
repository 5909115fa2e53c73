// Decides which child gets which sibling discount.
import time { Date }
import ./money { Amount, Percent }

pub data Sibling { fee: Amount, born: Date, agreed: Percent? = none }

// A child's percentage off, and any agreed one that they don't get because they rank first.
pub data Award { percent: Percent = 0, not_applied: Percent = 0 }

// Returns each child's discount. The children are ranked by fee, highest first, then by age, oldest
// first, and then by their order in the list. The first gets no discount, whatever was agreed.
pub fn discounts(siblings: [Sibling], scale: [Percent]) -> List<Award> {
  claim result.size == siblings.size
  claim siblings.is_empty() or any top, highest in siblings {
    result[top].percent == 0 and siblings.all(other => other.fee <= highest.fee)
  }

  spec fees = siblings.map(sibling => sibling.fee)
  spec births = siblings.map(sibling => sibling.born)
  claim every i, sibling in siblings {
    is_due(result[i], rank_of(fees, births, i), sibling.agreed, scale)
  }

  var ranked = List.filled_by(siblings.size, i => i)
  ranked.sort_by(i => (-siblings[i].fee, siblings[i].born))
  prove is_ranking(ranked, fees, births)
  prove every at, i in ranked { rank_of(fees, births, i) == at } by {
    position_is_rank(ranked, fees, births, at)
  }

  var awards = List.filled(siblings.size, Award {})
  for rank, i in ranked {
    invariant every at in 0..rank {
      is_due(awards[ranked[at]], at, siblings[ranked[at]].agreed, scale)
    }

    awards[i] = award_at(rank, siblings[i].agreed, scale)
  }

  prove siblings.is_empty() or awards[ranked[0]].percent == 0
  awards
}

// The scale starts at rank 1, the second child, and its last step goes on for any more children.
fn award_at(rank: Size, agreed: Percent?, scale: [Percent]) -> Award {
  if rank == 0 { return Award { not_applied: agreed else 0 } }
  listed: Percent = if scale.is_empty() { 0 } else { scale[min(rank, scale.size) - 1] }
  Award { percent: agreed else listed }
}

spec fn is_due(award: Award, rank: Int, agreed: Percent?, scale: [Percent]) -> Bool {
  award.percent == percent_due(rank, agreed, scale)
    and award.not_applied == (if rank == 0 { agreed else 0 } else { 0 })
}

pub spec fn percent_due(rank: Int, agreed: Percent?, scale: [Percent]) -> Percent {
  if rank == 0 { 0 } else { agreed else scale.get(rank - 1) else scale.last() else 0 }
}

// How many children rank ahead of child `i`.
pub spec fn rank_of(fees: [Amount], births: [Date], i: Int) -> Int {
  range_list(0, fees.size).count(other => is_ahead(fees, births, other, i))
}

spec fn is_ahead(fees: [Amount], births: [Date], a: Int, b: Int) -> Bool {
  if not (0 <= a < fees.size and 0 <= b < fees.size and fees.size == births.size) { return false }
  if fees[a] != fees[b] { return fees[a] > fees[b] }
  if births[a] != births[b] { return births[a] < births[b] }
  a < b
}

// The list has each child's index once, and each is ahead of all that follow it.
spec fn is_ranking(ranked: [Int], fees: [Amount], births: [Date]) -> Bool {
  is_permutation(ranked, range_list(0, fees.size)) and every j, later in ranked {
    every i in 0..j { is_ahead(fees, births, ranked[i], later) }
  }
}

proof fn position_is_rank(ranked: [Int], fees: [Amount], births: [Date], at: Int) {
  require is_ranking(ranked, fees, births), 0 <= at < ranked.size
  claim rank_of(fees, births, ranked[at]) == at

  child = ranked[at]
  prove ranked[at..].count(other => is_ahead(fees, births, other, child)) == 0
}
