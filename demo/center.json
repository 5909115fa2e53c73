{
  "name": "Oak Street Daycare",
  "sessions": {
    "full day": {
      "time": "08:00-18:00",
      "prices": [{ "from_months": 3, "price": 80 }, { "from_months": 24, "price": 65 }],
      "meals": 8.50
    },
    "morning": {
      "time": "08:00-13:00",
      "prices": [{ "from_months": 3, "price": 46 }, { "from_months": 24, "price": 38 }],
      "meals": 5
    }
  },
  "sibling_discounts": [10, 15]
}
