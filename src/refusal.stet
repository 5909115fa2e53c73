// Why a bill can't be made. Each of these would otherwise give a wrong bill.
import time { Date }
import ./bookings { Booking }
import ./calendar { Period }

pub type Refusal =
  | bad_booking(child: Text, booking: Booking, fault: BookingFault)
  | repeated_child(Text)
  | repeated_scheme(child: Text, scheme: Text)
  | needs_minutes_used(child: Text, scheme: Text)
  | stale_minutes_used(child: Text, scheme: Text)
  | empty_list(child: Text, scheme: Text, field: Text)
  | needs_hourly_rate(child: Text, scheme: Text)
  | allowance_needs_minutes_used(child: Text, scheme: Text, dates: Period)
  | allowance_used_too_soon(child: Text, scheme: Text, dates: Period)
  | repeated_allowance(child: Text, scheme: Text, dates: Period)
  | needs_allowance(child: Text, scheme: Text, date: Date)
  | unknown_scheme(child: Text, scheme: Text, date: Date)
  | overlapping_entries(child: Text, date: Date)
  | unknown_child(funder: Text, child: Text)
  | repeated_subsidy(funder: Text)
  | too_large

pub table BookingFault | message: Str {
  outside_period       | "it's outside the bill's period"
  before_birth         | "it's before the child was born"
  unknown_session      | "the center has no such session"
  too_young            | "the session has no price for a child so young"
  overlap              | "it overlaps another booking"
}

pub Refusal is Shown {
  fn text(self) -> Text {
    match self {
      :bad_booking(child, booking, fault) =>
        "can't bill {child} for \"{booking.session}\" on {booking.date}: {fault.message}"
      :repeated_child(child) => "two children are named {child}"
      :repeated_scheme(child, scheme) => "{child} has the scheme \"{scheme}\" twice"
      :needs_minutes_used(child, scheme) =>
        "the bill starts after a Monday, so {child}'s \"{scheme}\" needs minutes_used"
      :stale_minutes_used(child, scheme) =>
        "the bill starts on a Monday, so {child}'s \"{scheme}\" can't have minutes_used"
      :empty_list(child, scheme, field) =>
        "{child}'s \"{scheme}\" has an empty list of {field}: leave it out to mean always"
      :needs_hourly_rate(child, scheme) =>
        "{child}'s \"{scheme}\" has a top_up_rate, so it needs an hourly_rate"
      :allowance_needs_minutes_used(child, scheme, dates) =>
        "{allowance_name(child, scheme, dates)} starts before the bill, so it needs minutes_used"
      :allowance_used_too_soon(child, scheme, dates) =>
        "{allowance_name(child, scheme, dates)} doesn't start before the bill, "
          + "so it can't have minutes_used"
      :repeated_allowance(child, scheme, dates) =>
        "{allowance_name(child, scheme, dates)} is listed twice"
      :needs_allowance(child, scheme, date) =>
        "{child}'s \"{scheme}\" has allowances, but none for the booking on {date}"
      :unknown_scheme(child, scheme, date) =>
        "{child} has no scheme \"{scheme}\" for the funded_elsewhere entry on {date}"
      :overlapping_entries(child, date) =>
        "two of {child}'s funded_elsewhere entries overlap on {date}"
      :unknown_child(funder, child) => "{funder} pays for {child}, who isn't in the family"
      :repeated_subsidy(funder) => "the subsidy from \"{funder}\" is listed twice"
      :too_large => "the bill is too large to add up"
    }
  }
}

fn allowance_name(child: Str, scheme: Str, dates: Period) -> Text {
  "{child}'s \"{scheme}\" allowance for {dates.first} to {dates.last}"
}
