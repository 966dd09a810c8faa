{
  "issued": "2021-02-01",
  "stays": [{ "admitted": "2026-05-01", "discharged": "2025-09-01" }]
}
