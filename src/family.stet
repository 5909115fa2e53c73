// What a family has booked for the period of one bill.
import json { Json }
import time { Date }
import ./bookings { Booking }
import ./calendar { Period }
import ./contributions { Contribution, check_subsidies, each_listed_once }
import ./elsewhere { FundedElsewhere, are_consistent_entries, check_entries }
import ./grants {
  Grant, allowances_hold_bookings, are_consistent_grants, check_grants,
  first_date_without_allowance,
}
import ./money { Percent }
import ./names { Name, all_differ, key_of }
import ./refusal { Refusal }
import ./repeats { first_repeat }

pub data Family is Json {
  name: Name,
  period: Period,
  children: List<Child>,
  subsidies: List<Contribution> = [],               // in the order that they pay
  employer_contributions: List<Contribution> = [],  // these pay after the subsidies
}

pub data Child {
  name: Name,
  born: Date,
  bookings: List<Booking> = [],
  funded_hours: List<Grant> = [],                // in the order that they're used
  funded_elsewhere: List<FundedElsewhere> = [],  // in any order
  sibling_discount: Percent? = none,             // agreed with the family, in place of the center's
}

// No two children have one name, however it's typed, and each contribution's child is in the
// family. Grants, entries and subsidies keep the rules that are beside their types.
pub spec fn Family.is_consistent(self) -> Bool {
  all_differ(@children.map(child => child.name))
    and (every child in @children { are_consistent_grants(child.funded_hours, @period) })
    and (every child in @children {
      are_consistent_entries(child.funded_elsewhere, child.funded_hours)
    })
    and each_listed_once(@subsidies)
    and every terms in @subsidies + @employer_contributions {
      terms.child is none or any child in @children { terms.child == child.name }
    }
}

// Refuses a family whose parts don't fit together.
internal fn Family.check(self) {
  claim succeeds == @is_consistent()

  if first_repeat(@children.map(child => key_of(child.name))) is some(at) {
    fail Refusal.repeated_child(@children[at].name)
  }

  for child in @children {
    check_grants(child.name, child.funded_hours, @period)
    check_entries(child.name, child.funded_elsewhere, child.funded_hours)
  }

  for contribution in @subsidies + @employer_contributions {
    if contribution.child is some(name) and not @children.any(child => child.name == name) {
      fail Refusal.unknown_child(contribution.funder, name)
    }
  }

  // An employer's contribution may be repeated, since both parents may have the same benefit.
  check_subsidies(@subsidies)
}

pub spec fn Family.has_allowances_for_bookings(self) -> Bool {
  every child in @children {
    every grant in child.funded_hours {
      allowances_hold_bookings(grant, child.born, child.bookings)
    }
  }
}

// Refuses a booking that a grant could fund outside its allowances, where nothing would limit it.
internal fn Family.check_booked_dates(self) {
  claim succeeds == @has_allowances_for_bookings()

  for child in @children {
    for grant in child.funded_hours {
      if first_date_without_allowance(grant, child.born, child.bookings) is some(date) {
        fail Refusal.needs_allowance(child.name, grant.scheme, date)
      }
    }
  }
}
