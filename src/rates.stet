// Divides the price of funded time between the funder, the parents and the center.
import ./funded_hours { FundedTime }
import ./grants { Grant }
import ./money { Amount, Money, nearest }

pub data PriceSplit { amount: Amount, top_up: Amount, waived: Amount }

// The funder pays its rate, and then the parents pay theirs, as far as the price goes.
pub spec fn follows_rates(part: FundedTime, grants: [Grant]) -> Bool {
  grant = grants.get(part.grant) else return false
  price = part.price().units
  part.hourly_rate == grant.hourly_rate
    and if grant.hourly_rate is some(rate) {
      part.amount.units == min(cents_at(rate, part), price)
        and part.top_up.units
          == min(cents_at(grant.top_up_rate else 0, part), price - part.amount.units)
    } else {
      part.amount.units == price
    }
}

spec fn cents_at(rate: Amount, part: FundedTime) -> Int {
  nearest(rate.units * (part.time.end - part.time.start), 60)
}

pub fn split_price(price: Amount, minutes: Size, grant: Grant) -> PriceSplit {
  claim result.amount + result.top_up + result.waived == price

  rate = grant.hourly_rate else return PriceSplit { amount: price, top_up: 0, waived: 0 }
  amount = charge(rate, minutes, price)
  top_up = charge(grant.top_up_rate else 0, minutes, price - amount)
  PriceSplit { amount, top_up, waived: price - amount - top_up }
}

// Returns what some minutes come to at an hourly rate, to the nearest cent, or `limit` if that's
// less.
fn charge(rate: Amount, minutes: Size, limit: Amount) -> Amount {
  claim result.units == min(nearest(rate.units * minutes, 60), limit.units)

  // A charge that's too large for a Money is over any limit.
  uncapped = rate.mul_div(minutes, 60, :half_up) else return limit
  min(uncapped, limit)
}

expect charge(5.35, 90, 100) == 8.03
expect charge(0.29, 1, 100) == 0
expect charge(5, 90, 7.49) == 7.49
expect charge(Money.units(Int.max_value()), 24 * 60, 65) == 65
