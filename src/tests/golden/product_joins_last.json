[
  {
    "agreement": "acme-2026",
    "first_day": "2026-04-01",
    "last_day": "2027-03-31",
    "volume": 120000.00,
    "last_year_volume": 100000.00,
    "like_for_like": {
      "volume": 120000.00,
      "last_year_volume": 100000.00
    },
    "overall_change": 5000.00,
    "growth": 5.0000,
    "companies": [
      {
        "company": "acme",
        "volume": 120000.00,
        "last_year_volume": 100000.00
      }
    ],
    "quarters": [
      {
        "quarter": 1,
        "bought": 120000.00,
        "returned": 0.00,
        "volume": 120000.00,
        "last_year_volume": 100000.00,
        "advanced": 0.00
      },
      {
        "quarter": 2,
        "bought": 0.00,
        "returned": 0.00,
        "volume": 0.00,
        "last_year_volume": 0.00,
        "advanced": 0.00
      },
      {
        "quarter": 3,
        "bought": 0.00,
        "returned": 0.00,
        "volume": 0.00,
        "last_year_volume": 0.00,
        "advanced": 0.00
      },
      {
        "quarter": 4,
        "bought": 0.00,
        "returned": 0.00,
        "volume": 0.00,
        "last_year_volume": 0.00,
        "advanced": 0.00
      }
    ],
    "rebate": {
      "tiers": [
        {
          "rate": 1.0000,
          "threshold": {
            "actual": 120000.00,
            "needed": 0.00,
            "is_met": true,
            "margin": 120000.00
          }
        }
      ],
      "growth_targets": [
        {
          "growth": 5.0000,
          "rate": 5.0000,
          "threshold": {
            "actual": 105000.00,
            "needed": 105000.00,
            "is_met": true,
            "margin": 0.00
          }
        }
      ],
      "mix": [],
      "for_volume": 1200.00,
      "for_growth": 250.00,
      "for_mix": 0.00,
      "forfeited": 0.00,
      "earned": 1450.00
    },
    "advanced": 0.00,
    "settlement": 1450.00
  }
]
