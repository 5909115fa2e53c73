// One child's part of a bill. Only this module can change one, so it always balances.
import json { Json }
import ./funded_hours { FundedTime }
import ./money { Amount, Money }
import ./visits { Visit }

pub data Costs { care: Amount, meals: Amount }

pub fn Costs.total(self) -> Amount { @care + @meals }

pub type Account {
  pub readonly child: Text,
  pub readonly visits: List<Visit>,
  pub readonly funded: List<FundedTime>,
  pub readonly due: Costs,  // what's left for the parents
}
  claim @visits.sum(visit => visit.care) == @funded.sum(part => part.amount) + @due.care
  claim @visits.sum(visit => visit.meals) == @due.meals

pub Account is Json

// Opens an account on which the parents owe all that the funded hours leave.
pub fn Account.new(child: Str, take visits: List<Visit>, take funded: List<FundedTime>) -> Account {
  proved require funded.sum(part => part.amount) <= visits.sum(visit => visit.care)

  due = Costs {
    care: visits.sum(visit => visit.care) - funded.sum(part => part.amount),
    meals: visits.sum(visit => visit.meals),
  }

  Account { child, visits, funded, due }
}

// The price of the child's sessions, before any help.
pub fn Account.charged(self) -> Costs {
  Costs { care: @visits.sum(visit => visit.care), meals: @visits.sum(visit => visit.meals) }
}

pub spec fn Account.paid_by_funders(self) -> Money { @funded.sum(part => part.amount) }

pub spec fn Account.paid_by(self, funder: Text) -> Money { hours_paid_by(@funded, funder) }

pub spec fn hours_paid_by(funded: [FundedTime], funder: Text) -> Money {
  funded.sum(part => if part.funder == funder { part.amount } else { 0 })
}
