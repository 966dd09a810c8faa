{
  "issued": "2024-09-01",
  "stays": [
    { "admitted": "2025-07-01", "discharged": "2025-07-20" },
    { "admitted": "2025-11-01" }
  ]
}
