// The harm that a funder has to be safe from, in terms of what it could check on a finished
// statement. Nothing here runs.
import time { Date }
import ./account { Account }
import ./billing { hours_keep_the_rules }
import ./elsewhere { FundedElsewhere, are_apart }
import ./family { Family }
import ./funded_hours { FundedTime, nothing_funded_again, nothing_funded_twice }
import ./names { key_of }

// However a scheme is spelled on a child's account, it's one grant, with one set of limits.
pub spec fn no_scheme_pays_twice(accounts: [Account]) -> Bool {
  every account in accounts {
    every a in account.funded {
      every b in account.funded {
        if key_of(a.scheme) == key_of(b.scheme) { a.grant == b.grant }
      }
    }
  }
}

// Between this bill and those that it's told about, one scheme at most pays for any minute.
pub spec fn no_minute_is_paid_twice(accounts: [Account], family: Family) -> Bool {
  accounts.size == family.children.size and every i, child in family.children {
    every date: Date, minute: Int {
      times_funded(accounts[i].funded, child.funded_elsewhere, date, minute) <= 1
    }
  }
}

spec fn times_funded(
  funded: [FundedTime],
  entries: [FundedElsewhere],
  date: Date,
  minute: Int,
) -> Int {
  funded.count(part => part.date == date and part.time.start <= minute < part.time.end)
    + entries.count(entry => entry.date == date and entry.time.start <= minute < entry.time.end)
}

pub proof fn schemes_pay_once(accounts: [Account], family: Family) {
  require family.is_consistent(), hours_keep_the_rules(accounts, family)
  claim no_scheme_pays_twice(accounts)

  // Each line names its own grant's scheme, and no two of those have one key.
  prove every i, child in family.children {
    every part in accounts[i].funded { child.funded_hours.get(part.grant)?.scheme == part.scheme }
  }
}

pub proof fn minutes_are_paid_once(accounts: [Account], family: Family) {
  require accounts.size == family.children.size
  require every i, child in family.children {
    nothing_funded_twice(accounts[i].funded)
      and nothing_funded_again(accounts[i].funded, child.funded_elsewhere)
      and are_apart(child.funded_elsewhere)
  }

  claim no_minute_is_paid_twice(accounts, family)

  prove every i, child in family.children {
    every date: Date, minute: Int {
      times_funded(accounts[i].funded, child.funded_elsewhere, date, minute) <= 1
    }
  } by {
    one_minute(accounts[i].funded, child.funded_elsewhere, date, minute)
  }
}

proof fn one_minute(funded: [FundedTime], entries: [FundedElsewhere], date: Date, minute: Int) {
  require nothing_funded_twice(funded), nothing_funded_again(funded, entries), are_apart(entries)
  claim times_funded(funded, entries, date, minute) <= 1
}
