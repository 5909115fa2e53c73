// Steps in the proof of promises/hours.stet, from what `place` claims of each child's hours.
// Nothing here runs.
import time { Date }
import ../account { Account }
import ../center { Center }
import ../elsewhere { FundedElsewhere, are_apart }
import ../family { Child, Family }
import ../funded_hours { FundedTime, nothing_funded_again, nothing_funded_twice, within_allowances }
import ../promises/charges { charges_match_bookings }
import ../promises/hours { keeps_allowances, keeps_rates, stays_in_allowances, times_funded }
import ../rates { follows_rates }
import ../visits { in_order }
import ./by_name { lines_pick_out }

// All that `place` claims, for every child.
pub spec fn hours_keep_the_rules(accounts: [Account], family: Family) -> Bool {
  hours.only_covered_time_is_funded(accounts, family)
    and hours.limits_are_kept(accounts, family)
    and hours.lines_cost_their_share(accounts)
    and hours.lines_follow_rates(accounts, family)
    and every i, child in family.children {
      nothing_funded_twice(accounts[i].funded)
        and nothing_funded_again(accounts[i].funded, child.funded_elsewhere)
    }
}

// A child's funded hours depend on nothing but their grants, entries and visits, and the period.
pub spec fn hours_are_as_placed(accounts: [Account], family: Family) -> Bool {
  accounts.size == family.children.size and every i, child in family.children {
    grants = child.funded_hours
    visits = accounts[i].visits
    week = family.period.first_week()
    in_order(visits)
      and funded_hours.place(grants, child.funded_elsewhere, visits, week) returns _
      and funded_hours.place(grants, child.funded_elsewhere, visits, week) == accounts[i].funded
  }
}

pub proof fn minutes_are_paid_once(accounts: [Account], family: Family) {
  require accounts.size == family.children.size
  require every i, child in family.children {
    nothing_funded_twice(accounts[i].funded)
      and nothing_funded_again(accounts[i].funded, child.funded_elsewhere)
      and are_apart(child.funded_elsewhere)
  }

  claim hours.no_minute_is_paid_twice(accounts, family)

  prove every i, child in family.children {
    every date: Date, minute: Int {
      times_funded(accounts[i].funded, child.funded_elsewhere, date, minute) <= 1
    }
  } by {
    one_minute(accounts[i].funded, child.funded_elsewhere, date, minute)
  }
}

proof fn one_minute(funded: [FundedTime], entries: [FundedElsewhere], date: Date, minute: Int) {
  require nothing_funded_twice(funded), nothing_funded_again(funded, entries), are_apart(entries)
  claim times_funded(funded, entries, date, minute) <= 1
}

pub proof fn schemes_pay_once(accounts: [Account], family: Family) {
  require family.is_consistent(), hours_keep_the_rules(accounts, family)
  claim hours.no_scheme_pays_twice(accounts)

  // Each line names its own grant's scheme, and no two of those have one key.
  prove every i, child in family.children {
    every part in accounts[i].funded { child.funded_hours.get(part.grant)?.scheme == part.scheme }
  }
}

pub proof fn rules_keep_the_terms(accounts: [Account], family: Family) {
  require family.is_consistent(), hours_keep_the_rules(accounts, family)
  claim hours.no_rate_is_exceeded(accounts, family)
  claim hours.no_allowance_is_overspent(accounts, family)

  prove every i, child in family.children {
    every index, grant in child.funded_hours {
      keeps_rates(accounts[i].funded, grant) and keeps_allowances(accounts[i].funded, grant, child)
    }
  } by {
    lines_pick_out(accounts, family, i, index)
    grant_keeps_its_terms(accounts[i].funded, child, index)
  }
}

proof fn grant_keeps_its_terms(funded: [FundedTime], child: Child, index: Int) {
  spec grants = child.funded_hours

  require 0 <= index < grants.size, within_allowances(funded, grants, child.funded_elsewhere)
  require every part in funded {
    follows_rates(part, grants) and (part.scheme == grants[index].scheme) == (part.grant == index)
  }

  claim keeps_rates(funded, grants[index]) and keeps_allowances(funded, grants[index], child)
}

pub proof fn funded_dates_have_allowances(accounts: [Account], center: Center, family: Family) {
  require family.is_consistent(), family.has_allowances_for_bookings()
  require charges_match_bookings(accounts, center, family), hours_keep_the_rules(accounts, family)
  claim hours.no_minute_escapes_allowances(accounts, family)

  prove every i, child in family.children {
    every index, grant in child.funded_hours { stays_in_allowances(accounts[i].funded, grant) }
  } by {
    lines_pick_out(accounts, family, i, index)
  }
}
