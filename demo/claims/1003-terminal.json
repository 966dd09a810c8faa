{
  "issued": "2019-03-10",
  "certification": { "diagnosed": "2026-10-05", "life_expectancy_months": 9 }
}
