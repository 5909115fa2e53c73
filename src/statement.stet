// A family's finished bill.
import json { Json }
import time { Date }
import ./account { Account }
import ./calendar { Period }
import ./claims { Claims }
import ./money { Amount }

pub data Statement is Json {
  center: Text,
  family: Text,
  period: Period,
  accounts: List<Account>,  // one for each child, in the family's order
  total: Amount,            // the full price, less what's waived and sibling discounts
  parents_owe: Amount,
  claims: Claims,
  carryover: List<Carryover>,
  allowance_carryover: List<AllowanceCarryover> = [],
}

// `minutes_used` goes in the field of that name on the child's grant.
pub data Carryover { child: Text, scheme: Text, minutes_used: Size }

// `minutes_used` goes in the field of that name on the grant's allowance that has these dates.
pub data AllowanceCarryover {
  child: Text,
  scheme: Text,
  first: Date,
  last: Date,
  minutes_used: Size,
  minutes_elsewhere: Size = 0,  // the entries' time on these dates, which isn't passed on
}
