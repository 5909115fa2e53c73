// Builds a family's daycare bill. This is all that a caller imports.
pub module

import ./src/account
import ./src/allowances
import ./src/billing
import ./src/bookings
import ./src/calendar
import ./src/center
import ./src/claims
import ./src/contributions
import ./src/elsewhere
import ./src/family
import ./src/funded_hours
import ./src/grants
import ./src/money
import ./src/names
import ./src/refusal
import ./src/statement
import ./src/visits

// Returns the family's statement, with a claim for each funder. What's proved of it is at the top
// of `billing.bill`.
pub fn bill(center: Center, family: Family) -> Statement fails Refusal {
  claim same as billing.bill

  billing.bill(center, family)
}

// What a center sells.
pub type Center = center.Center
pub type Session = center.Session
pub type Prices = center.Prices
pub type AgePrice = center.AgePrice

// What a family has booked, and its funding.
pub type Family = family.Family
pub type Name = names.Name
pub type Child = family.Child
pub type Booking = bookings.Booking
pub type Grant = grants.Grant
pub type Allowance = allowances.Allowance
pub type FundedElsewhere = elsewhere.FundedElsewhere
pub type Contribution = contributions.Contribution
pub type Coverage = contributions.Coverage

// The statement.
pub type Statement = statement.Statement
pub type Account = account.Account
pub type Visit = visits.Visit
pub type FundedTime = funded_hours.FundedTime
pub type SchemeTotal = elsewhere.SchemeTotal
pub type Discount = account.Discount
pub type Payment = account.Payment
pub type Source = contributions.Source
pub type Costs = account.Costs
pub type Carryover = statement.Carryover
pub type AllowanceCarryover = statement.AllowanceCarryover

// What to claim from each funder.
pub type Claims = claims.Claims
pub type Claim = claims.Claim
pub type Line = claims.Line
pub type Basis = claims.Basis
pub type Hours = claims.Hours

// Why there's no statement.
pub type Refusal = refusal.Refusal
pub type BookingFault = refusal.BookingFault

// Amounts and times.
pub type Money = money.Money
pub type Amount = money.Amount
pub type Percentage = money.Percentage
pub type Percent = money.Percent
pub type Period = calendar.Period
pub type Span = calendar.Span
pub type Minute = calendar.Minute
pub type Weekday = calendar.Weekday
