// One child's part of a bill. Only this module can change one, so it always balances.
import json { Json }
import ./contributions { Contribution, Source }
import ./elsewhere { SchemeTotal }
import ./funded_hours { FundedTime }
import ./money { Amount, Money, Percent, percent_of }
import ./siblings { Award }
import ./visits { Visit }

pub data Costs { care: Amount, meals: Amount }

pub fn Costs.total(self) -> Amount { @care + @meals }

// `fee` is what the child's care costs after funded hours, with any top-ups. `amount` is `percent`
// of that.
pub data Discount {
  fee: Amount,
  percent: Percent,
  amount: Amount,
  not_applied: Percent = 0,  // what was agreed for the child who ranks first, and so isn't given
}

// A child's part of a contribution. `eligible` is what the whole family owed toward the costs that
// it covers.
pub data Payment { source: Source, terms: Contribution, eligible: Amount, paid: Costs }

pub type Account {
  pub readonly child: Text,
  pub readonly visits: List<Visit>,
  pub readonly funded: List<FundedTime>,
  pub readonly funded_elsewhere: List<SchemeTotal> = [],  // nothing is charged or claimed for it
  pub readonly discount: Discount,
  pub readonly payments: List<Payment> = [],
  pub readonly due: Costs,  // what's left for the parents
}
  claim @visits.sum(visit => visit.care)
    == @funded.sum(part => part.amount) + @funded.sum(part => part.waived) + @discount.fee
  claim @discount.amount == percent_of(@discount.fee, @discount.percent)
  claim @discount.fee == @discount.amount + @payments.sum(payment => payment.paid.care) + @due.care
  claim @visits.sum(visit => visit.meals)
    == @payments.sum(payment => payment.paid.meals) + @due.meals
  claim every payment in @payments { is_allowed(payment, @child) }

pub Account is Json

spec fn is_allowed(payment: Payment, child: Text) -> Bool {
  (payment.paid.meals == 0 or payment.terms.covers is :meals | :care_and_meals)
    and (payment.paid.care == 0 or payment.terms.covers is :care | :care_and_meals)
    and (payment.terms.child is none or payment.terms.child == child)
}

// What a child's care costs after funded hours, with any top-ups. Sibling discounts go by this.
pub fn fee_for(visits: [Visit], funded: [FundedTime]) -> Amount {
  visits.sum(visit => visit.care) - funded.sum(part => part.amount + part.waived)
}

// Opens an account on which the parents owe all that the funded hours and the discount leave.
internal fn Account.new(
  child: Str,
  take visits: List<Visit>,
  take funded: List<FundedTime>,
  take funded_elsewhere: List<SchemeTotal>,
  award: Award,
) -> Account {
  proved require funded.sum(part => part.price()) <= visits.sum(visit => visit.care)

  fee = fee_for(visits, funded)
  Award { percent, not_applied } = award
  discount = Discount { fee, percent, amount: percent_of(fee, percent), not_applied }
  due = Costs { care: fee - discount.amount, meals: visits.sum(visit => visit.meals) }
  Account { child, visits, funded, funded_elsewhere, discount, due }
}

internal fn Account.pay(edit self, take payment: Payment) {
  proved require payment.paid.care <= @due.care and payment.paid.meals <= @due.meals
  proved require is_allowed(payment, @child)

  @due = Costs { care: @due.care - payment.paid.care, meals: @due.meals - payment.paid.meals }
  @payments.push(payment)
}

// The price of the child's sessions, before any help.
pub fn Account.charged(self) -> Costs {
  Costs { care: @visits.sum(visit => visit.care), meals: @visits.sum(visit => visit.meals) }
}

pub fn Account.waived(self) -> Amount { @funded.sum(part => part.waived) }

pub spec fn Account.billed(self) -> Money {
  @visits.sum(visit => visit.care)
    + @visits.sum(visit => visit.meals)
    - @funded.sum(part => part.waived)
    - @discount.amount
}

pub spec fn Account.paid_by_funders(self) -> Money {
  @funded.sum(part => part.amount)
    + @payments.sum(payment => payment.paid.care + payment.paid.meals)
}

pub spec fn Account.paid_by(self, funder: Text) -> Money {
  hours_paid_by(@funded, funder) + contributed_by(@payments, funder)
}

pub spec fn hours_paid_by(funded: [FundedTime], funder: Text) -> Money {
  funded.sum(part => if part.funder == funder { part.amount } else { 0 })
}

pub spec fn contributed_by(payments: [Payment], funder: Text) -> Money {
  payments.sum(payment => if payment.terms.funder == funder {
    payment.paid.care + payment.paid.meals
  } else {
    0
  })
}
