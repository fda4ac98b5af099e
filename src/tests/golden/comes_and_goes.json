[
  {
    "agreement": "acme-2026",
    "first_day": "2026-04-01",
    "last_day": "2027-03-31",
    "volume": 71500.00,
    "last_year_volume": 51000.00,
    "like_for_like": {
      "volume": 50000.00,
      "last_year_volume": 50000.00
    },
    "overall_change": 0.00,
    "growth": 0.0000,
    "companies": [
      {
        "company": "acme",
        "volume": 50000.00,
        "last_year_volume": 50000.00
      },
      {
        "company": "dale",
        "volume": 21500.00,
        "last_year_volume": 1000.00
      }
    ],
    "quarters": [
      {
        "quarter": 1,
        "bought": 52000.00,
        "returned": 500.00,
        "volume": 51500.00,
        "last_year_volume": 50200.00,
        "advanced": 0.00
      },
      {
        "quarter": 2,
        "bought": 4000.00,
        "returned": 0.00,
        "volume": 4000.00,
        "last_year_volume": 0.00,
        "advanced": 500.00
      },
      {
        "quarter": 3,
        "bought": 0.00,
        "returned": 0.00,
        "volume": 0.00,
        "last_year_volume": 0.00,
        "advanced": 0.00
      },
      {
        "quarter": 4,
        "bought": 16000.00,
        "returned": 0.00,
        "volume": 16000.00,
        "last_year_volume": 800.00,
        "advanced": 0.00
      }
    ],
    "rebate": {
      "tiers": [
        {
          "rate": 1.0000,
          "threshold": {
            "actual": 71500.00,
            "needed": 0.00,
            "is_met": true,
            "margin": 71500.00
          }
        }
      ],
      "growth_targets": [],
      "mix": [],
      "for_volume": 715.00,
      "for_growth": 0.00,
      "for_mix": 0.00,
      "forfeited": 0.00,
      "earned": 715.00
    },
    "advanced": 500.00,
    "settlement": 215.00
  }
]
