{
  "issued": "2022-01-01",
  "certification": {
    "diagnosed": "2024-03-10",
    "life_expectancy_months": 9,
    "renewals": [{ "certified": "2025-06-01", "life_expectancy_months": 6 }]
  },
  "withdrawals": [
    { "date": "2025-05-31", "charge_cents": 30000 },
    { "date": "2025-09-01", "charge_cents": 150000 }
  ]
}
