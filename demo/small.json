{
  "categories": ["tools"],
  "products": [{"id": "saw", "category": "tools"}],
  "companies": [{"id": "acme"}],
  "purchases": [
    {"id": "P1", "company": "acme", "product": "saw", "date": "2025-03-03", "amount": 80000},
    {"id": "P2", "company": "acme", "product": "saw", "date": "2026-03-02", "amount": 60000},
    {"id": "P3", "company": "acme", "product": "saw", "date": "2026-12-01", "amount": 41000}
  ],
  "returns": [{"id": "R1", "purchase": "P3", "date": "2027-01-04", "amount": 1500}],
  "agreements": [{
    "id": "acme-2026",
    "customers": ["acme"],
    "first_month": "2026-01",
    "tiers": [{"from": 50000, "rate": 1}, {"from": 100000, "rate": 2}],
    "advances": [{"quarter": 1, "amount": 1200}, {"quarter": 4, "amount": 820}]
  }]
}
