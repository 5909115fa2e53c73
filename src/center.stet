// What a center sells, and its prices.
import json { Json }
import ./calendar { Span }
import ./money { Amount, Percent }

pub data Center is Json {
  name: Text,
  sessions: Map<Text, Session>,           // by the name that bookings use
  sibling_discounts: List<Percent> = [],  // for the second child, the third, and so on
}

pub data Session { time: Span, prices: Prices, meals: Amount = 0 }

// The price of a session's care, from this age until the next age that has a price.
pub data AgePrice { from_months: Size, price: Amount }

pub type Prices = List<AgePrice>
  where Set.of(it.map(band => band.from_months)).size == it.size, "has two prices for one age"

// Returns none if the child is too young for the session.
pub fn Session.price_at(self, age_months: Int) -> Amount? {
  claim (result is none) == @prices.all(band => band.from_months > age_months)
  claim if result is some(price) {
    any band in @prices {
      band.price == price
        and band.from_months <= age_months
        and @prices.all(other => not band.from_months < other.from_months <= age_months)
    }
  }

  @prices.filter(band => band.from_months <= age_months).max_by(band => band.from_months)?.price
}
