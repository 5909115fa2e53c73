// The terms of a subsidy or an employer's contribution, and what they come to.
import ./account { Costs }
import ./money { Amount, Money, Percent, nearest, percent_of, share }
import ./names { Name, key_of }
import ./refusal { Refusal }

pub type Source = subsidy | employer

pub type Coverage = care | meals | care_and_meals

// Pays `percent` of what's still owed, but no more than `up_to`. A fixed amount is `up_to` alone.
pub data Contribution {
  funder: Name,
  percent: Percent? = none,
  up_to: Amount? = none,  // for this bill, and all of the children together
  covers: Coverage = :care,
  child: Name? = none,  // none means every child
} where percent is not none or up_to is not none, "needs a percent or an up_to"

// Returns the part of what's owed for a child that the contribution may go toward.
pub fn Contribution.eligible(self, child: Str, due: Costs) -> Costs {
  if @child is some(named) and named != child { return Costs { care: 0, meals: 0 } }
  match @covers {
    :care => Costs { care: due.care, meals: 0 }
    :meals => Costs { care: 0, meals: due.meals }
    :care_and_meals => due
  }
}

// What a contribution comes to, in cents, if this many are owed.
pub spec fn entitlement(terms: Contribution, owed: Int) -> Int {
  wanted = if terms.percent is some(percent) {
    nearest(owed * percent.units, 100 * 100)
  } else {
    owed
  }

  if terms.up_to is some(cap) and cap.units < wanted { cap.units } else { wanted }
}

pub fn Contribution.amount(self, eligible: Amount) -> Amount {
  claim result.units == entitlement(self, eligible.units)
  claim result <= eligible
  claim if @up_to is some(limit) { result <= limit }

  uncapped = percent_of(eligible, @percent else 100)
  if @up_to is some(limit) { min(uncapped, limit) } else { uncapped }
}

// Spreads an amount over the children in proportion to their costs, and then each child's part over
// care and meals in the same way.
pub fn spread(amount: Amount, costs: [Costs]) -> List<Costs> {
  require 0 < amount <= costs.sum(each => each.care + each.meals)
  claim result.size == costs.size
  claim result.sum(part => part.care + part.meals) == amount
  claim every i, part in result { part.care <= costs[i].care and part.meals <= costs[i].meals }

  parts = amount.split_by_weights(costs.map(each => each.total().units))
    else panic("the costs are at least the amount")
  List.filled_by(costs.size, i => split(parts[i], costs[i]))
}

fn split(amount: Amount, costs: Costs) -> Costs {
  require amount <= costs.total()
  claim result.care + result.meals == amount
  claim result.care <= costs.care and result.meals <= costs.meals

  if amount == 0 { return Costs { care: 0, meals: 0 } }
  meals = share(amount, costs.meals.units, costs.total().units)
  Costs { care: amount - meals, meals }
}

// The claims use `is_same_subsidy`, and the code uses `subsidy_key`. Don't merge them, or a slip
// would change the claims along with the code.
pub spec fn is_same_subsidy(a: Contribution, b: Contribution) -> Bool {
  key_of(a.funder) == key_of(b.funder)
    and (a.child == b.child or a.child is none or b.child is none)
    and a.covers == b.covers
    and (a.percent else 100) == (b.percent else 100)
    and a.up_to == b.up_to
}

pub type SubsidyKey = (Text, Coverage, Percent, Amount?)

// Two listings on the same terms have the same key, whichever children they're for.
pub fn Contribution.subsidy_key(self) -> SubsidyKey {
  (key_of(@funder), @covers, @percent else 100, @up_to)
}

pub spec fn each_listed_once(subsidies: [Contribution]) -> Bool {
  every j, terms in subsidies {
    every i in 0..j { not is_same_subsidy(subsidies[i], terms) }
  }
}

internal fn check_subsidies(subsidies: [Contribution]) {
  claim succeeds == each_listed_once(subsidies)

  listings = subsidies.map(terms => (terms.subsidy_key(), terms.child))
  if first_repeated_listing(listings) is some(at) {
    fail Refusal.repeated_subsidy(subsidies[at].funder)
  }
}

// Returns the position of the first listing that has an earlier one's key, for any of the same
// children. A listing with no child is for all of them.
fn first_repeated_listing(listings: [(SubsidyKey, Name?)]) -> Size? {
  claim (result is none) == every j, listing in listings {
    every i in 0..j { not clash(listings[i], listing) }
  }

  var keys = Set<SubsidyKey>(), seen = Set<(SubsidyKey, Name?)>()
  for at, (key, child) in listings {
    invariant every other: SubsidyKey {
      keys.has(other) == any i in 0..at { listings[i].0 == other }
    }

    invariant every other: (SubsidyKey, Name?) { seen.has(other) == listings[..at].has(other) }

    if child is none and keys.has(key) { return at }
    if seen.has((key, none)) or seen.has((key, child)) { return at }
    keys.add(key)
    seen.add((key, child))
  }

  none
}

spec fn clash(a: (SubsidyKey, Name?), b: (SubsidyKey, Name?)) -> Bool {
  a.0 == b.0 and (a.1 == b.1 or a.1 is none or b.1 is none)
}
