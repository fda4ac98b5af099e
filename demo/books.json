{
  "categories": ["tools", "garden", "clearance"],
  "products": [
    {"id": "saw", "category": "tools"},
    {"id": "drill", "category": "tools"},
    {"id": "hose", "category": "garden"}
  ],
  "reclassifications": [
    {"product": "drill", "category": "clearance", "date": "2026-10-01"}
  ],
  "companies": [{"id": "acme"}, {"id": "bolt"}, {"id": "cedar"}],
  "ownership_changes": [
    {"company": "bolt", "owner": "acme", "date": "2026-07-01"}
  ],
  "purchases": [
    {"id": "P01", "company": "acme", "product": "saw", "date": "2025-02-10", "amount": 180000},
    {"id": "P02", "company": "acme", "product": "hose", "date": "2025-05-20", "amount": 90000},
    {"id": "P03", "company": "bolt", "product": "saw", "date": "2025-08-14", "amount": 200000},
    {"id": "P04", "company": "acme", "product": "drill", "date": "2025-11-03", "amount": 25000},
    {"id": "P05", "company": "acme", "product": "saw", "date": "2026-02-09", "amount": 190000},
    {"id": "P06", "company": "acme", "product": "hose", "date": "2026-05-18", "amount": 126000},
    {"id": "P07", "company": "bolt", "product": "saw", "date": "2026-08-12", "amount": 150000},
    {"id": "P08", "company": "acme", "product": "drill", "date": "2026-11-02", "amount": 30000},
    {"id": "P09", "company": "bolt", "product": "saw", "date": "2026-12-15", "amount": 40000},
    {"id": "P10", "company": "cedar", "product": "hose", "date": "2026-04-07", "amount": 72500.50}
  ],
  "returns": [
    {"id": "R1", "purchase": "P09", "date": "2027-01-04", "amount": 6250}
  ],
  "agreements": [
    {
      "id": "acme-2026",
      "customers": ["acme"],
      "first_month": "2026-01",
      "categories": ["tools", "garden"],
      "tiers": [{"from": 250000, "rate": 1}, {"from": 500000, "rate": 2}],
      "growth_targets": [{"growth": 5, "rate": 3}, {"growth": 10, "rate": 5}],
      "mix": [{"categories": ["garden"], "share": 25, "bonus": 0.5}],
      "advances": [
        {"quarter": 1, "amount": 3000},
        {"quarter": 2, "amount": 3000},
        {"quarter": 3, "amount": 3000},
        {"quarter": 4, "amount": 3000}
      ]
    },
    {
      "id": "cedar-2026",
      "customers": ["cedar"],
      "first_month": "2026-01",
      "tiers": [{"from": 0, "rate": 1}, {"from": 50000, "rate": 2.5}],
      "tier_basis": "each_band",
      "growth_targets": [{"growth": 5, "rate": 1}],
      "mix": [{"categories": ["garden"], "share": 50}],
      "advances": [{"quarter": 2, "amount": 300}, {"quarter": 4, "amount": 300}]
    }
  ]
}
