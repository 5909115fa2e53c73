// What to claim from each funder. A claim only has that funder's own lines, so it can be sent
// without showing the rest of the family's bill.
import json { Json }
import time { Date }
import ./account { Account, Costs, Payment, contributed_by, hours_paid_by }
import ./calendar { Span }
import ./funded_hours { FundedTime }
import ./money { Amount, Money }

pub type Claim { pub readonly amount: Amount = 0, pub readonly lines: List<Line> = [] }
  claim @amount == @lines.sum(line => line.paid.care + line.paid.meals)

pub Claim is Json

pub data Line { child: Text, basis: Basis, paid: Costs }

pub type Basis = funded_hours(Hours) | subsidy | employer

pub Basis is Json { tag = :member("kind") }

pub data Hours { scheme: Text, date: Date, time: Span }

// The key is the funder's name.
pub type Claims = Map<Text, Claim>

pub spec fn claimed_from(claims: Claims, funder: Text) -> Money {
  if claims.get(funder) is some(found) { found.amount } else { 0 }
}

pub spec fn total_claimed(claims: Claims) -> Money { claims.values().sum(each => each.amount) }

// Each funder's lines are what the accounts show it paying, with none added, lost or moved. Someone
// who isn't on the accounts gets no claim.
pub spec fn lines_match_accounts(claims: Claims, accounts: [Account]) -> Bool {
  (every funder: Text { lines_of(claims, funder) == lines_due(accounts, funder) })
    and all_have_lines(claims)
}

spec fn all_have_lines(claims: Claims) -> Bool {
  every _, each in claims { each.lines.size > 0 }
}

spec fn lines_of(claims: Claims, funder: Text) -> [Line] {
  if claims.get(funder) is some(found) { found.lines } else { [] }
}

spec fn lines_due(accounts: [Account], funder: Text) -> [Line] {
  accounts.flat_map(account => {
    hours_lines(account.child, account.funded, funder)
      + payment_lines(account.child, account.payments, funder)
  })
}

spec fn hours_lines(child: Text, funded: [FundedTime], funder: Text) -> [Line] {
  funded.filter(part => part.funder == funder).map(part => Line {
    child,
    basis: :funded_hours(Hours { scheme: part.scheme, date: part.date, time: part.time }),
    paid: Costs { care: part.amount, meals: 0 },
  })
}

spec fn payment_lines(child: Text, payments: [Payment], funder: Text) -> [Line] {
  payments.filter(payment => payment.terms.funder == funder).map(payment => Line {
    child,
    basis: if payment.source == :subsidy { :subsidy } else { :employer },
    paid: payment.paid,
  })
}

pub fn gather(accounts: [Account]) -> Claims {
  claim lines_match_accounts(result, accounts)
  claim total_claimed(result) == accounts.sum(account => account.paid_by_funders())
  claim every funder: Text {
    claimed_from(result, funder) == accounts.sum(account => account.paid_by(funder))
  }

  var claims = Claims()
  for at, account in accounts {
    invariant lines_match_accounts(claims, accounts[..at])

    add_account(edit claims, account)
  }

  claims
}

fn add_account(edit claims: Claims, account: Account) {
  claim total_claimed(claims) == total_claimed(old claims) + account.paid_by_funders()
  claim every funder: Text {
    claimed_from(claims, funder) == claimed_from(old claims, funder) + account.paid_by(funder)
  }

  claim every funder: Text {
    lines_of(claims, funder)
      == lines_of(old claims, funder)
        + hours_lines(account.child, account.funded, funder)
        + payment_lines(account.child, account.payments, funder)
  }

  claim if all_have_lines(old claims) { all_have_lines(claims) }

  for at, part in account.funded {
    invariant every funder: Text {
      claimed_from(claims, funder)
        == claimed_from(old claims, funder) + hours_paid_by(account.funded[..at], funder)
    }

    invariant every funder: Text {
      lines_of(claims, funder)
        == lines_of(old claims, funder) + hours_lines(account.child, account.funded[..at], funder)
    }

    basis = Basis.funded_hours(Hours { scheme: part.scheme, date: part.date, time: part.time })
    paid = Costs { care: part.amount, meals: 0 }
    add_line(edit claims, part.funder, Line { child: account.child, basis, paid })
  }

  spec with_hours = claims
  for at, payment in account.payments {
    invariant every funder: Text {
      claimed_from(claims, funder)
        == claimed_from(with_hours, funder) + contributed_by(account.payments[..at], funder)
    }

    invariant every funder: Text {
      lines_of(claims, funder)
        == lines_of(with_hours, funder)
          + payment_lines(account.child, account.payments[..at], funder)
    }

    basis: Basis = match payment.source {
      :subsidy => :subsidy
      :employer => :employer
    }

    add_line(edit claims, payment.terms.funder, Line {
      child: account.child,
      basis,
      paid: payment.paid,
    })
  }
}

fn add_line(edit claims: Claims, funder: Text, take line: Line) {
  edit found = claims.get_or_insert(funder, Claim {})
  found.add(line)
}

fn Claim.add(edit self, take line: Line) {
  @amount += line.paid.total()
  @lines.push(line)
}
