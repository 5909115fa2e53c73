{
  "name": "the Okafor family",
  "period": { "first": "2027-01-04", "last": "2027-01-10" },
  "children": [
    {
      "name": "Ada",
      "born": "2023-06-15",
      "bookings": [
        { "date": "2027-01-04", "session": "full day" },
        { "date": "2027-01-05", "session": "full day" },
        { "date": "2027-01-07", "session": "full day" }
      ],
      "funded_hours": [
        {
          "scheme": "Preschool",
          "funder": "City Council",
          "daily_minutes": 360,
          "weekly_minutes": 900,
          "time": "09:00-16:00",
          "from_months": 36
        }
      ]
    },
    {
      "name": "Ben",
      "born": "2025-09-02",
      "bookings": [
        { "date": "2027-01-04", "session": "full day" },
        { "date": "2027-01-05", "session": "morning" }
      ]
    }
  ],
  "subsidies": [{ "funder": "State Childcare Fund", "percent": 40, "up_to": 100 }],
  "employer_contributions": [
    { "funder": "Acme", "up_to": 50, "covers": "care_and_meals", "child": "Ben" }
  ]
}
