[
  {
    "agreement": "acme-2026",
    "first_day": "2026-01-01",
    "last_day": "2026-12-31",
    "volume": 110000.00,
    "last_year_volume": 130000.00,
    "like_for_like": {
      "volume": 110000.00,
      "last_year_volume": 100000.00
    },
    "overall_change": 10000.00,
    "growth": 10.0000,
    "companies": [
      {
        "company": "acme",
        "volume": 70000.00,
        "last_year_volume": 90000.00
      },
      {
        "company": "bolt",
        "volume": 40000.00,
        "last_year_volume": 40000.00
      }
    ],
    "quarters": [
      {
        "quarter": 1,
        "bought": 70000.00,
        "returned": 0.00,
        "volume": 70000.00,
        "last_year_volume": 60000.00,
        "advanced": 0.00
      },
      {
        "quarter": 2,
        "bought": 0.00,
        "returned": 0.00,
        "volume": 0.00,
        "last_year_volume": 0.00,
        "advanced": 900.00
      },
      {
        "quarter": 3,
        "bought": 0.00,
        "returned": 0.00,
        "volume": 0.00,
        "last_year_volume": 70000.00,
        "advanced": 0.00
      },
      {
        "quarter": 4,
        "bought": 44000.00,
        "returned": 4000.00,
        "volume": 40000.00,
        "last_year_volume": 0.00,
        "advanced": 0.00
      }
    ],
    "rebate": {
      "tiers": [
        {
          "rate": 1.0000,
          "threshold": {
            "actual": 110000.00,
            "needed": 0.00,
            "is_met": true,
            "margin": 110000.00
          }
        }
      ],
      "growth_targets": [
        {
          "growth": 5.0000,
          "rate": 5.0000,
          "threshold": {
            "actual": 110000.00,
            "needed": 105000.00,
            "is_met": true,
            "margin": 5000.00
          }
        },
        {
          "growth": 10.5000,
          "rate": 8.0000,
          "threshold": {
            "actual": 110000.00,
            "needed": 110500.00,
            "is_met": false,
            "margin": -500.00
          }
        }
      ],
      "mix": [],
      "for_volume": 1100.00,
      "for_growth": 500.00,
      "for_mix": 0.00,
      "forfeited": 0.00,
      "earned": 1600.00
    },
    "advanced": 900.00,
    "settlement": 700.00
  }
]
