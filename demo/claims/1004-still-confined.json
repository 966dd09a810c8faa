{
  "issued": "2021-02-01",
  "stays": [{ "admitted": "2026-11-01" }]
}
