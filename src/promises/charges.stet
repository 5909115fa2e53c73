// What `bill` promises of the bill as a whole. Nothing here runs.
import ../account { Account }
import ../center { Center }
import ../claims { claimed_from, total_claimed }
import ../family { Family }
import ../money { Money }
import ../statement { Statement }
import ../visits { booked_price, can_be_priced, match_bookings }

// Each child's bookings can be priced, and the prices aren't too large to add up.
pub spec fn has_billable_bookings(center: Center, family: Family) -> Bool {
  (every child in family.children { can_be_priced(center, child, family.period) })
    and fits(family.children.sum(child => booked_price(center, child)))
}

pub spec fn fits(amount: Money) -> Bool { amount.units <= Int.max_value() }

// The payers' parts make up the bill, and each is what the accounts say that its payer owes.
pub spec fn is_balanced(statement: Statement) -> Bool {
  accounts = statement.accounts
  statement.total == accounts.sum(account => account.billed())
    and statement.parents_owe == accounts.sum(account => account.due.care + account.due.meals)
    and statement.parents_owe + total_claimed(statement.claims) == statement.total
    and every funder: Text {
      claimed_from(statement.claims, funder) == accounts.sum(account => account.paid_by(funder))
    }
}

// Each child has an account, which charges for what they booked.
pub spec fn charges_match_bookings(accounts: [Account], center: Center, family: Family) -> Bool {
  accounts.size == family.children.size and every i, child in family.children {
    accounts[i].child == child.name
      and match_bookings(accounts[i].visits, center, child, family.period)
  }
}

pub spec fn meals_are_only_paid_where_allowed(accounts: [Account], family: Family) -> Bool {
  every account in accounts {
    every payment in account.payments {
      (family.subsidies.has(payment.terms) or family.employer_contributions.has(payment.terms))
        and (payment.paid.meals == 0 or payment.terms.covers != :care)
    }
  }
}
