{
  "issued": "2022-01-01",
  "stays": [{ "admitted": "2024-01-01", "discharged": "2024-04-15" }],
  "withdrawals": [
    { "date": "2024-07-15", "charge_cents": 80005 },
    { "date": "2024-03-30", "charge_cents": 10000 },
    { "date": "2024-07-14", "charge_cents": 125000 },
    { "date": "2027-02-01", "charge_cents": 20000 }
  ]
}
