{
  "issued": "2022-06-15",
  "stays": [
    { "admitted": "2025-01-01", "discharged": "2025-03-01" },
    { "admitted": "2025-08-20", "discharged": "2025-10-01" }
  ]
}
